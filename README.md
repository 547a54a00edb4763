# Village Mailbag Reconciliation

An HTTP service that compares nested mailbag manifests with what branch offices received, and pairs
one office's shortages with another's extras.

## Running it

    stet build
    ADMIN_NAME=head ADMIN_PASSWORD='a long password' tmp/main

It listens on `HOST` and `PORT` (127.0.0.1:8080), and saves its data in the folder `DATA` (data).
Records are never removed, and all of them are also held in memory.

## A shortage, from start to finish

The admin adds two postmasters and a supervisor.

```sh
call() { curl -s "127.0.0.1:8080$2" ${1:+-H "Authorization: Bearer $1"} ${3:+--json "$3"}; echo; }
field() { grep -o "\"$1\":\"[^\"]*" | head -1 | cut -d'"' -f4; }
login() { call "" /login '{"name":"'$1'","password":"a long password"}' | field token; }

head=$(login head)
call $head /staff '{"name":"asha","password":"a long password","role":"postmaster","office":"rampur"}'
call $head /staff '{"name":"bina","password":"a long password","role":"postmaster","office":"sonpur"}'
call $head /staff '{"name":"suresh","password":"a long password","role":"supervisor"}'
asha=$(login asha) bina=$(login bina) suresh=$(login suresh)
```

Rampur's bag lacks an inner bag, and the supervisor accepts the report.

```sh
report=$(call $asha /reports '{
  "reference": "5 Jan, morning",
  "dispatched_at": "2027-01-05T06:00:00+05:30",
  "observed_at": "2027-01-05T10:00:00+05:30",
  "manifest": [{"kind": "bag", "number": "EBK1000000001", "contents": [
    {"kind": "bag", "number": "RBK2000000457", "contents": [
      {"kind": "article", "number": "EE123456785IN"}]}]}],
  "found": [{"kind": "bag", "number": "EBK1000000001", "contents": []}]
}' | field id)
call $suresh /reports/$report/decision '{"verdict":"accepted"}'
```

The article turns up at Sonpur. With the right number, this upload would close the shortage. But two
digits are swapped, so it's only listed as a near match until the supervisor confirms it.

```sh
extra=$(call $bina /reports '{
  "reference": "6 Jan",
  "dispatched_at": "2027-01-06T06:00:00+05:30",
  "observed_at": "2027-01-06T09:30:00+05:30",
  "manifest": [],
  "found": [{"kind": "article", "number": "EE124356785IN"}]
}' | field id)
shortage=$(call $suresh '/shortages?status=open' | field id)
call $suresh /shortages/$shortage
call $suresh /shortages/$shortage/confirmations \
  '{"kind":"article","listed_as":"EE123456785IN","found_as":"EE124356785IN","report":"'$extra'"}'
call $asha /shortages/$shortage
call $asha /articles/EE123456785IN
```

## Routes

| Route | Who | What it does |
|-|-|-|
| `POST /reports` | postmaster | Uploads an opening record, and returns its report. Sending it again gets 200 and the same report. Another record with that `reference` gets 409. |
| `POST /reports/:id/decision` | supervisor | A `verdict` of `accepted` opens its shortages. `rejected` takes back all that it says was seen. Either is final. |
| `POST /shortages/:id/confirmations` | supervisor | Confirms one of the shortage's `near_matches`. |
| `GET /reports/:id`, `GET /shortages/:id` | its office, supervisor | Shows one. |
| `GET /reports`, `GET /shortages` | the same | Lists them, newest first. Takes `office`, `limit`, `from` (the last page's `next`) and `status`: `pending`, `accepted` or `rejected` for reports, `open` or `closed` for shortages. |
| `GET /articles/:number`, `GET /bags/:number` | any postmaster, supervisor | Gives the last known location, or 404 `never_seen`. |
| `POST /staff`, `DELETE /staff/:name` | admin | Adds or removes an account. |
| `POST /login`, `/logout`, `/password` | any account | The last takes `old_password` and `new_password`. |
| `GET /healthz` | anyone | Says that the server is up. |

An entry's `kind` is `article`, `bag` or `unopened_bag`, which has no `contents`. When that bag is
opened later, upload another record with its part of the manifest. A record's `manifest` and `found`
may each have 2,000 items, 16 bags deep, in a body of up to 2 MiB.

A report's `findings` are:

| Section | What's in it |
|-|-|
| `missing` | Each missing article or bag, with a bag's `contents` beneath it |
| `misplaced` | What was found in a different bag than the listed one |
| `extras` | What was found and isn't listed |
| `likely_copying_errors` | A missing item and an extra that differ by one wrong, dropped or added character, or by two swapped neighbors. Both stay in their own sections too |
| `failed_check_digits` | Article numbers that aren't valid under UPU S10 |
| `unchecked` | What's listed inside an unopened bag, and so is neither seen nor missing |

## What's proved and what's tested

Proved for every input, trusting the server library and its store:
- Each listed item is classed as seen, unchecked or missing. It's seen just when the postmaster
  found it, and unchecked only under a bag that she left unopened.
- A missing bag makes one entry in `missing`, with all that went missing inside it beneath it, and
  those contents make no entries of their own.
- An upload's sightings are just the items that it found, so a manifest can't add any.
- Of an item's sightings, the last known one has the latest observation time, and its office doesn't
  depend on their order. Storing and fetching the sightings is only tested.
- A shortage is closed only if each of its articles has a sighting under exactly its number, from
  after the dispatch. Keeping it up to date as sightings come and go is only tested.
- Only a supervisor's request can confirm or withdraw a sighting, or decide a report, which is
  decided once. Only an office's postmaster adds its records, and they're never changed or removed.
  Only the admin gives out posts.
- The functions that look up a report or a shortage never give a postmaster another office's. That
  the routes use them is only tested.

Checked at run time: only an opened bag has contents, a reference names one record, and a shortage
comes from an accepted report and is never removed.

Only tested: reading the nested JSON and writing replies; check digits; the sections of a report
other than `missing`; finding near matches; and that uploads survive crashes, repeats and races.
The findings, locations and shortages are compared with plain models on generated mail, and
test/run.stet sends the largest records through the built server.
