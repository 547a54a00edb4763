# Village Mailbag Reconciliation

An HTTP service that compares nested mailbag manifests with what branch offices received, and pairs
one office's shortages with another's extras. It then follows what was found until it's home.

## Running it

    stet build
    ADMIN_NAME=head ADMIN_PASSWORD='a long password' tmp/main

It listens on `HOST` and `PORT` (127.0.0.1:8080), and saves its data in the folder `DATA` (data).
Records are never removed, and all of them are also held in memory. The first start on an earlier
build's data works out its returns afresh, which takes about 3 s for 100,000 lines.

There's no quota, since every account is a member of staff whom the admin added. A contrived record
takes about 10 MB of memory, and a few thousand sightings of each article in a very large bag can
make a decision about it run out of time.

## A shortage, from start to finish

The admin adds two postmasters and a supervisor.

```sh
call() { curl -s "127.0.0.1:8080$2" ${1:+-H "Authorization: Bearer $1"} ${3:+--json "$3"}; echo; }
field() { grep -o "\"$1\":\"[^\"]*" | head -1 | cut -d'"' -f4; }
login() { call "" /login '{"name":"'$1'","password":"a long password"}' | field token; }

head=$(login head)
call $head /staff '{"name":"asha","password":"a long password","role":"postmaster","office":"rampur"}'
call $head /staff '{"name":"bina","password":"a long password","role":"postmaster","office":"sonpur"}'
call $head /staff '{"name":"suresh","password":"a long password","role":"supervisor"}'
asha=$(login asha) bina=$(login bina) suresh=$(login suresh)
```

Rampur's bag lacks an inner bag, and the supervisor accepts the report.

```sh
report=$(call $asha /reports '{
  "reference": "5 Jan, morning",
  "dispatched_at": "2027-01-05T06:00:00+05:30",
  "observed_at": "2027-01-05T10:00:00+05:30",
  "manifest": [{"kind": "bag", "number": "EBK1000000001", "contents": [
    {"kind": "bag", "number": "RBK2000000457", "contents": [
      {"kind": "article", "number": "EE123456785IN"}]}]}],
  "found": [{"kind": "bag", "number": "EBK1000000001", "contents": []}]
}' | field id)
call $suresh /reports/$report/decision '{"verdict":"accepted"}'
```

The article turns up at Sonpur. With the right number, this upload would close the shortage. But two
digits are swapped, so it's only listed as a near match until the supervisor confirms it.

```sh
extra=$(call $bina /reports '{
  "reference": "6 Jan",
  "dispatched_at": "2027-01-06T06:00:00+05:30",
  "observed_at": "2027-01-06T09:30:00+05:30",
  "manifest": [],
  "found": [{"kind": "article", "number": "EE124356785IN"}]
}' | field id)
shortage=$(call $suresh '/shortages?status=open' | field id)
call $suresh /shortages/$shortage
call $suresh /shortages/$shortage/confirmations \
  '{"kind":"article","listed_as":"EE123456785IN","found_as":"EE124356785IN","report":"'$extra'"}'
call $asha /shortages/$shortage
call $asha /articles/EE123456785IN
```

## The article goes home

Sonpur now sees that the article is `held` for Rampur. She sends it on, and notes that it's `sent`.

```sh
call $bina /returns
call $bina /returns/sent \
  '{"sent_at":"2027-01-06T14:00:00+05:30","items":[{"kind":"article","number":"EE123456785IN"}]}'
call $asha '/returns?status=sent'
```

Rampur records it like any other mail, and it's `home`.

```sh
call $asha /reports '{
  "reference": "7 Jan",
  "dispatched_at": "2027-01-06T14:00:00+05:30",
  "observed_at": "2027-01-07T10:00:00+05:30",
  "manifest": [{"kind": "article", "number": "EE123456785IN"}],
  "found": [{"kind": "article", "number": "EE123456785IN"}]
}'
call $asha '/returns?status=home'
```

## A short record

Most mail arrives as listed, so a postmaster can write down only what differs. Here all was as
listed, but for one article that wasn't there.

```sh
call $asha /reports '{
  "reference": "7 Jan, afternoon",
  "dispatched_at": "2027-01-07T11:00:00+05:30",
  "observed_at": "2027-01-07T15:00:00+05:30",
  "manifest": [{"kind": "bag", "number": "BO1", "contents": [
    {"kind": "article", "number": "EE200000010IN"},
    {"kind": "bag", "number": "RB20", "contents": [
      {"kind": "article", "number": "EE300000026IN"},
      {"kind": "article", "number": "EE473100558IN"}]}]}],
  "rest_as_listed": true,
  "found": [],
  "not_found": [{"kind": "article", "number": "EE300000026IN"}]
}'
call $asha /articles/EE473100558IN
```

With `rest_as_listed`, `found` needs only what's extra, misplaced or left unopened, nested as usual.
Each listed item that's in neither `found` nor `not_found` goes with the bag that it's directly listed
in, wherever that was found. If the bag wasn't found, neither was the item, and if it's an
`unopened_bag`, the item is `unchecked`, even if you put it in `not_found`. So write down each bag that
you didn't open, or its contents count as seen. What's listed loose counts as found loose.

The record is then the same as if `found` were written out in full, also for the limits and for
repeats. In each bag, and among the loose items, your own entries come first, and then the rest in the
manifest's order.

A `kind` in `not_found` is `article` or `bag`. The record gets 400 if `not_found` has items without
`rest_as_listed`, or has one that isn't on the manifest, is also in `found`, or is there twice.

A short record also gets 400 if its `found` has an `unopened_bag` that isn't on the manifest, and is one
slip from a listed bag that you don't mention and that would count as found and opened. The message
names both labels. Correct the label, or put the listed bag in `found` or `not_found`. A sealed bag
that's left out, or miscopied further, still counts as opened, and so does one that's miscopied as
another listed bag.

## Routes

| Route | Who | What it does |
|-|-|-|
| `POST /reports` | postmaster | Uploads an opening record, and returns its report. Sending it again gets 200 and the same report. Another record with that `reference` gets 409. |
| `POST /reports/:id/decision` | supervisor | A `verdict` of `accepted` opens its shortages. `rejected` takes back all that it says was seen. Either is final. |
| `POST /shortages/:id/confirmations` | supervisor | Confirms one of the shortage's `near_matches`. It may need `reopen` (below). |
| `GET /reports/:id`, `GET /shortages/:id` | its office, supervisor | Shows one. |
| `GET /reports`, `GET /shortages` | the same | Lists them, newest first. A page of large rows ends early. Takes `office`, `limit` (up to 200), `from` (the last page's `next`) and `status`: `pending`, `accepted` or `rejected` for reports, `open` or `closed` for shortages. |
| `GET /returns` | postmaster, supervisor | Lists returns (below), with the latest to turn up first. Takes `office`, `status`, `limit` and `from`. |
| `POST /returns/sent` | postmaster | Notes that 1 to 200 `items` were sent on at `sent_at`. Each has to be `held` or `sent`, and last seen at her office, or all get 409 `not_held_here`. A time before any was last seen, or over five minutes ahead, gets 400. |
| `POST /returns/waivers` | supervisor | Says that an item needn't go back. Takes `kind`, `number` and a `reason` of 1 to 1,000 bytes. With no return, or one that's `home`, it gets 409 `nothing_to_waive`. |
| `GET /articles/:number`, `GET /bags/:number` | any postmaster, supervisor | Gives the last known location, or 404 `never_seen`. |
| `POST /staff`, `DELETE /staff/:name` | admin | Adds or removes an account. |
| `POST /login`, `/logout`, `/password` | any account | The last takes `old_password` and `new_password`. |
| `GET /healthz` | anyone | Says that the server is up. |

An entry's `kind` is `article`, `bag` or `unopened_bag`, which has no `contents`. When that bag is
opened later, upload another record with its part of the manifest. What you'd found beside it is then
`missing`, but has already turned up: for your own shortages, what's in a report's `misplaced` counts as
an extra does, if it was seen after the manifest's dispatch.

A record's `manifest` and `found` may each have 2,000 items, 16 bags deep, in a body of up to 2 MiB. Its
`reference` is 1 to 100 bytes. Bag labels are taken never to be used again, so two bags with one label
count as one bag.

If a bag was sent to you by mistake, record it under `found` alone, without its list, so that it and
its contents count as extras. Manifests name no destination, so with its list it may seem to be just
on its way. For the same reason, an extra that's seen on the way can close the shortage of an article
that's lost later.

A report's `findings` are:

| Section | What's in it |
|-|-|
| `missing` | Each missing article or bag, with a bag's `contents` beneath it |
| `misplaced` | What was found in a different bag than the listed one, unless the two seem to be one bag with a miscopied label |
| `extras` | What was found and isn't listed |
| `likely_copying_errors` | A missing item and an extra that differ by one wrong, dropped or added character, or by two swapped neighbors. Both stay in their own sections too |
| `failed_check_digits` | Article numbers that aren't valid under UPU S10 |
| `unchecked` | What's listed inside an unopened bag, and so is neither seen nor missing |

Each line of a shortage shows up to 50 `near_matches`, earliest first. If it was among too many
similar numbers, it has `may_have_more_near_matches`. The rest are in their reports' `extras`, and can
be confirmed all the same.

An extra may already be someone's. A confirmation gets 409 `would_reopen`, and changes nothing, if it
would leave a line that has turned up, in any shortage, open or closed, without a `turned_up`. The
message has the id of one such shortage. A supervisor who knows better can send the same request
with `"reopen": true`. A pending report has no shortages yet, so its missing items give no warning.

If only the manifest's number fails its check digit, a confirmed slip and its true number give one
location, also in a return's `last_seen`. It's the latest sighting under the true number or any of its
slips. A slip that was confirmed as several true numbers goes with that of its latest confirmed
sighting, by when that was seen.

An item that has turned up has a *return* to the office that missed it last. An office at which it
then turned up is passed over, unless all that missed it are like that. So an office on the way that
miscopies or overlooks it, and then finds it, holds it for its owner. But an item that's missed on its
way back, and turns up somewhere else, goes to the office that missed it last.

A bag with missing contents has a return only while its shortage is open. A return shows `kind`,
`number`, `to`, `last_seen` and `status`, and its shortage's line shows the status as `return`. It's the
first of these that fits:

| Status | When |
|-|-|
| `home` | The `to` office has found it, at or after the time that it turned up |
| `waived` | A supervisor has waived it, and the sighting that was its `last_seen` then hasn't been taken back. `waived` has the `reason`, `by` and `at` |
| `sent` | The office in `last_seen` has noted sending it since. `sent` has the `sent_at` and `by` |
| `held` | Otherwise |

A postmaster sees the returns to her office, and those last seen at it that aren't `home`. A late
upload, a decision or a confirmation can change or remove a return. If the manifest's number was a
slip, note or waive the return under that number, as it's listed. If another shortage missed the
article under its true number, the two keep separate returns, even once the slip is confirmed. A
supervisor can waive the wrong one.

## What's proved and what's tested

The proofs cover every input, and trust the server library and its store. Those about what may
be stored cover every route, starting from an empty store. Nothing checks them of data that an
earlier build saved. Those about what an upload, an acceptance, a confirmation, a note, a waiver or
a lookup has to do are proved of its function, and it's only tested that the route calls that.
How a number is read, that its case, spaces and hyphens make no difference to any request, and whether
it passes its check digit, are only tested too.

| About | Proved | Only tested |
|-|-|-|
| Reports | A manifest is only read if it has no item twice, and then each listed item was found, or is in `missing` or `unchecked`, and only one of those. It's unchecked just when it wasn't found, and its bag was left unopened or is itself unchecked. `extras` is just what was found and isn't listed. | Reading the nested JSON, and storing the findings with their record. `likely_copying_errors` and `failed_check_digits`. |
| Short records | Nothing in a record's `not_found` is read as found. Writing a short record out in full keeps all that the postmaster wrote. It adds just the listed items that she didn't mention, each in its listed place, if that's loose or in a bag that counts as found and opened. It adds nothing to a bag that she wrote as an `unopened_bag`. | That a record is written out in this way just when it has `rest_as_listed`, and that the result is stored. Its order, the limits and the refusals, including that of a miscopied sealed bag, and so that it has the same report and effects as the full record, and counts as its repeat. |
| Missing bags | A missing bag makes one entry in `missing`. All that went missing inside it is beneath it, and nothing else is. No item is in two entries. | The order of entries and contents. |
| Misplaced items | Of the listed items that were found and aren't in `misplaced`, two were found in one bag just when they're listed in one. So no bag is taken for two. | That items are called misplaced when they all moved together to another bag. Which labels are taken as one bag's, and that nothing is called misplaced without cause. |
| Sightings | All that an upload found is stored as seen. Each stored sighting is of something that a record found, at that record's office and time, and the record isn't rejected. So being listed in a bag that the record has as unopened can't make one. But a short record that isn't refused finds the contents of a sealed bag that isn't written down under its own label. A sighting only changes when its report is rejected, or it's an extra that's confirmed. | Whether a confirmed extra also stays under the number that it was found as. |
| Locations | A manifest's confirmed slip that fails its check digit has the same last known location as its true number, which is that of its latest confirmed sighting. The location is a stored sighting under that number or one of its slips, and none of theirs has a later observation time. Which office saw a number last doesn't depend on the sightings' order. | Which one wins a tie, and that a return's `last_seen` is that location. |
| Opening shortages | Accepting a report opens a shortage for each entry in `missing`. Every shortage is such an entry, keeps all its lines and is never removed. | That no entry gets a second shortage later. |
| Closing shortages | A shortage is closed just when each of its articles has turned up, and so has each bag with nothing missing inside it. After every change, a line has turned up only if there's a stored sighting under exactly its number, from after the dispatch. One from after it was missed is always enough. | Which sightings count between those two times, and that the earliest is the one shown. |
| Near matches | Only a supervisor's request files a sighting under another number than its finder wrote, and that uses up the extra. It confirms just the match that it names. A line offers at most 50. | Which numbers are one slip apart, which extras are offered, and that a line which hides one says that it may have more. |
| Reopening | Without `reopen`, a confirmation leaves every line that had turned up with a `turned_up`. A refused confirmation changes nothing. | That `would_reopen` is only given when it's needed, and names the right shortage, and that `reopen` gets past it. |
| Returns | A return only counts as `home` if a record that isn't rejected found the item at its `to` office, no earlier than the time stored for its turning up. If its number is a manifest's confirmed slip, finding the true number counts too. | Which items have a return, and to which office, so that one which found the item itself takes no other's. That its stored office and time are its shortage's. Its `last_seen`, its other statuses, and that what has come back is `home`. That replies, and lists by `status`, give the status that it has now. |
| Notes and waivers | Neither changes a sighting or a shortage, and so no location, `turned_up` or shortage's status. A refused one changes nothing. Only an office's postmaster adds its notes, and they're never changed or removed. Only a supervisor waives. | Which are refused, and how long a waiver stands. |
| Long histories | An upload never calls the function that reads all of an item's sightings. | That requests finish in time. An upload does read every shortage, open or closed, of the items that it found. |
| Writing | Only an office's postmaster adds its records, and they're never changed or removed. Only a supervisor decides a report, and only once. Only the admin gives out posts. | That a valid request is accepted, and that uploads survive crashes, repeats and races. |
| Reading | The functions that look up a report or a shortage give it just to its office and to supervisors. Another postmaster gets the same refusal as if it didn't exist. The one that lists returns gives a postmaster only those to her office, and those last seen at it that aren't `home`, since it checks each on every call. | That the routes use them, what replies and lists show, that no return is left out, and that no count gives away another office's records. |

Checked at run time, and not proved: only an opened bag has contents, and a reference names one
record.

Offices aren't wholly hidden from each other. Any postmaster can see where an item was found, and
whether it was confirmed as some office's missing one. Ids show when they were made. If her own
shortage is still open after an item was seen elsewhere, she can also work out that it was on that
office's list. A return that she holds tells her which office missed the item, and its place in the
list, or a page's `next`, gives away when it turned up.

The whole service is compared with a plain model (src/model.tests) after each step of generated
runs. Those have short records, nested and unopened bags, slips on either side, decisions,
confirmations, notes, waivers, repeats and power cuts. test/run.stet sends the largest records through
the built server, and floods it with near matches and sightings. test/returns.stet sends one astray
and home again, and test/short_records.stet sends the largest short ones.
