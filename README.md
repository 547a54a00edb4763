# Village Mailbag Reconciliation

A village postmaster receives sealed bags that hold smaller bags and tracked articles, along with a
list of what should be inside. This HTTP service compares that list with what she found, and reports
the differences. When mail that one office missed turns up at another, it pairs the two, and follows
the mail until it's home.

Each postmaster works for one office, and a supervisor oversees all of them. The admin manages their
accounts, and reads no records.

## The words it uses

- An *item* is a bag or an article. An article's number has a check digit, by the postal standard UPU
  S10. A bag's number, or *label*, has no check digit.
- A *manifest* is the list that came with the mail.
- A *record* is what a postmaster uploads: the manifest, and what she found. Its *report* says how the
  two differ.
- A *sighting* says that a record found an item, at its office and its time.
- An *extra* is an item that was found, and isn't on its finder's manifest.
- A *shortage* is a missing article, or a missing bag with its contents, in a report that a supervisor
  has accepted. It has a *line* for each of those items. A line has *turned up* once a sighting shows
  where its item went.
- A *slip* is a miscopied number, on a manifest or in what was found. Two numbers are *one slip apart*
  if they differ by one wrong, dropped or added character, or by two swapped neighbors.
- A *near match* is an extra that's one slip from a line's number. It only counts as that item once a
  supervisor *confirms* it.
- A *return* follows an item that has turned up, back to the office that missed it.

## Running it

Build the server and start it. The two settings create the admin's account.

    stet build
    ADMIN_NAME=head ADMIN_PASSWORD='a long password' tmp/main

It listens on `HOST` and `PORT` (127.0.0.1:8080), and saves its data in the folder `DATA` (data).

### A shortage, from start to finish

Run these commands in order, in a second terminal. They need curl 7.82 or later, and a server that has
no records yet. First the admin adds two postmasters and a supervisor.

```sh
call() { curl -s "127.0.0.1:8080$2" ${1:+-H "Authorization: Bearer $1"} ${3:+--json "$3"}; echo; }
field() { grep -o "\"$1\":\"[^\"]*" | head -1 | cut -d'"' -f4; }
login() { call "" /login '{"name":"'$1'","password":"a long password"}' | field token; }

head=$(login head)
call $head /staff '{"name":"asha","password":"a long password","role":"postmaster","office":"rampur"}'
call $head /staff '{"name":"bina","password":"a long password","role":"postmaster","office":"sonpur"}'
call $head /staff '{"name":"suresh","password":"a long password","role":"supervisor"}'
asha=$(login asha) bina=$(login bina) suresh=$(login suresh)
```

Rampur's bag lacks an inner bag, and the supervisor accepts the report. That opens a shortage with two
lines, for the inner bag and the article in it.

```sh
report=$(call $asha /reports '{
  "reference": "5 Jan, morning",
  "dispatched_at": "2027-01-05T06:00:00+05:30",
  "observed_at": "2027-01-05T10:00:00+05:30",
  "manifest": [{"kind": "bag", "number": "EBK1000000001", "contents": [
    {"kind": "bag", "number": "RBK2000000457", "contents": [
      {"kind": "article", "number": "EE123456785IN"}]}]}],
  "found": [{"kind": "bag", "number": "EBK1000000001", "contents": []}]
}' | field id)
call $suresh /reports/$report/decision '{"verdict":"accepted"}'
```

The article turns up at Sonpur, as an extra. With the right number, this upload would close the
shortage. But two digits are swapped, so it's only a near match, and the shortage stays `open` until
the supervisor confirms it. It's then `closed`, and the article was last seen at Sonpur.

```sh
extra=$(call $bina /reports '{
  "reference": "6 Jan",
  "dispatched_at": "2027-01-06T06:00:00+05:30",
  "observed_at": "2027-01-06T09:30:00+05:30",
  "manifest": [],
  "found": [{"kind": "article", "number": "EE124356785IN"}]
}' | field id)
shortage=$(call $suresh '/shortages?status=open' | field id)
call $suresh /shortages/$shortage
call $suresh /shortages/$shortage/confirmations \
  '{"kind":"article","listed_as":"EE123456785IN","found_as":"EE124356785IN","report":"'$extra'"}'
call $asha /shortages/$shortage
call $asha /articles/EE123456785IN
```

Sonpur now sees that the article is `held` for Rampur. She sends it on, and notes that it's `sent`.

```sh
call $bina /returns
call $bina /returns/sent \
  '{"sent_at":"2027-01-06T14:00:00+05:30","items":[{"kind":"article","number":"EE123456785IN"}]}'
call $asha '/returns?status=sent'
```

Rampur records it like any other mail, and it's `home`.

```sh
call $asha /reports '{
  "reference": "7 Jan",
  "dispatched_at": "2027-01-06T14:00:00+05:30",
  "observed_at": "2027-01-07T10:00:00+05:30",
  "manifest": [{"kind": "article", "number": "EE123456785IN"}],
  "found": [{"kind": "article", "number": "EE123456785IN"}]
}'
call $asha '/returns?status=home'
```

Most mail arrives as listed, so a postmaster can send a *short record*, which has only what differs.
Here all was as listed, but for one article that wasn't there.

```sh
call $asha /reports '{
  "reference": "7 Jan, afternoon",
  "dispatched_at": "2027-01-07T11:00:00+05:30",
  "observed_at": "2027-01-07T15:00:00+05:30",
  "manifest": [{"kind": "bag", "number": "BO1", "contents": [
    {"kind": "article", "number": "EE200000010IN"},
    {"kind": "bag", "number": "RB20", "contents": [
      {"kind": "article", "number": "EE300000026IN"},
      {"kind": "article", "number": "EE473100558IN"}]}]}],
  "rest_as_listed": true,
  "found": [],
  "not_found": [{"kind": "article", "number": "EE300000026IN"}]
}'
call $asha /articles/EE473100558IN
```

## Routes

| Route | Who may call it | What it does |
|-|-|-|
| `POST /reports` | postmaster | Uploads a record, and returns its report. |
| `POST /reports/:id/decision` | supervisor | Accepts or rejects a report. |
| `POST /shortages/:id/confirmations` | supervisor | Confirms a near match. |
| `GET /reports/:id`, `GET /shortages/:id` | its office, supervisor | Shows one. |
| `GET /reports`, `GET /shortages` | postmaster, supervisor | Lists them, newest first. |
| `GET /returns` | postmaster, supervisor | Lists returns, with the latest to turn up first. |
| `POST /returns/sent` | postmaster | Notes that `items` were sent on at `sent_at`. |
| `POST /returns/waivers` | supervisor | Says that an item needn't go back. |
| `GET /articles/:number`, `GET /bags/:number` | postmaster, supervisor | Gives the last known location, or 404 `never_seen`. |
| `POST /staff`, `DELETE /staff/:name` | admin | Adds or removes an account. |
| `POST /login`, `POST /logout` | any account | Signs in or out. |
| `POST /password` | any account | Replaces `old_password` with `new_password`. |
| `GET /healthz` | anyone | Says that the server is up. |

Each list takes `office`, `status`, `limit` and `from`, which is the last page's `next`. A report's
status is `pending`, `accepted` or `rejected`, and a shortage's is `open` or `closed`. A postmaster
only gets her own office's reports and shortages.

## Records and reports

An entry's `kind` is `article`, `bag` or `unopened_bag`, which has no `contents`. What a record found
counts as seen as soon as it's uploaded. Sending the record again gets 200 and the same report, and
another record with that `reference` gets 409.

A report's `findings` have six sections.

| Section | What's in it |
|-|-|
| `missing` | Each missing article or bag, with a bag's `contents` beneath it |
| `misplaced` | What was found in a different bag than the listed one, unless the two seem to be one bag with a miscopied label |
| `extras` | What was found and isn't listed |
| `likely_copying_errors` | A missing item and an extra that are one slip apart. Both stay in their own sections too |
| `failed_check_digits` | Article numbers that aren't valid under UPU S10 |
| `unchecked` | What's listed inside an unopened bag, and so is neither seen nor missing |

A supervisor's `verdict` of `accepted` opens the report's shortages, and `rejected` takes back all that
it says was seen. Either is final.

When you open a bag that you'd left unopened, upload another record with its part of the manifest. What
you'd found beside it is then `missing`, but has already turned up. That's because, for your own
shortages, what's in a report's `misplaced` counts as an extra does, if it was seen after the manifest's
dispatch.

If a bag was sent to you by mistake, record it under `found` alone, without its list, so that it and its
contents count as extras.

### Short records

With `rest_as_listed`, `found` needs only what's extra, misplaced or left unopened, nested as usual.
Each listed item that's in neither `found` nor `not_found` goes with the bag that it's directly listed
in, wherever that was found. If the bag wasn't found, neither was the item. If it's an `unopened_bag`,
the item is `unchecked`, even if you put it in `not_found`. So write down each bag that you didn't open,
or its contents count as seen. What's listed loose counts as found loose.

The record is then the same as if `found` were written out in full, also for the limits and for
repeats. In each bag, and among the loose items, your own entries come first, and then the rest in the
manifest's order.

A `kind` in `not_found` is `article` or `bag`. The record gets 400 if `not_found` has items without
`rest_as_listed`, or has one that isn't on the manifest with that kind, is also in `found`, or is there
twice.

A short record also gets 400 if its `found` has an `unopened_bag` that isn't on the manifest, and is one
slip from a listed bag that you don't mention and that would count as found and opened. The message
names both labels. Correct the label, or put the listed bag in `found` or `not_found`.

## Shortages and near matches

A shortage is closed when each of its articles has turned up, and so has each bag with nothing missing
inside it. A line that hasn't turned up shows its `near_matches`, earliest first.

An extra may already be someone's. A confirmation gets 409 `would_reopen`, and changes nothing, if it
would leave a line that has turned up, in any shortage, open or closed, without a `turned_up`. The
message has the id of one such shortage. A supervisor who knows better can send the same request with
`"reopen": true`.

A confirmation takes the manifest's number as the true one, and the number that was found loses that
sighting. But if only the manifest's number fails its check digit, that one is the slip, and both
numbers keep the sighting. They then give one location, also in a return's `last_seen`, which is the
latest sighting under the true number or any of its slips. A slip that was confirmed as several true
numbers goes with that of its latest confirmed sighting, by when that was seen.

## Returns

An item that has turned up has a return to the office that missed it last. An office at which it then
turned up is passed over, unless all that missed it are like that. So an office on the way that
miscopies or overlooks it, and then finds it, holds it for its owner. But an item that's missed on its
way back, and turns up somewhere else, goes to the office that missed it last. A bag with missing
contents has a return only while its shortage is open.

A return shows `kind`, `number`, `to`, `last_seen` and `status`, and its shortage's line shows the
status as `return`. The status is the first of these that fits.

| Status | When |
|-|-|
| `home` | The `to` office has found it, at or after the time that it turned up |
| `waived` | A supervisor has waived it, and the sighting that was its `last_seen` then hasn't been taken back. `waived` has the `reason`, `by` and `at` |
| `sent` | The office in `last_seen` has noted sending it, no earlier than that sighting. `sent` has the `sent_at` and `by` |
| `held` | None of those fits |

A postmaster sees the returns to her office, and those last seen at it that aren't `home`. A late
upload, a decision or a confirmation can change or remove a return.

Each item in a note has to be `held` or `sent`, and last seen at her office, or the whole note gets 409
`not_held_here`. It gets 400 if `sent_at` is before any of them was last seen. A waiver takes `kind`,
`number` and a `reason`. With no return, or one that's `home`, it gets 409 `nothing_to_waive`. If the
manifest's number was a slip, note or waive the return under that number, as it's listed.

## Limits

### Sizes

- A record's `manifest` and `found` may each have 2,000 items, 16 bags deep, in a body of up to 2 MiB.
  Its `reference` is 1 to 100 bytes.
- Without its spaces and hyphens, a number is 1 to 32 letters or digits.
- A record's `observed_at` has to be after its `dispatched_at`. Neither it nor a note's `sent_at` may be
  over five minutes ahead of the server.
- A note has 1 to 200 items, and a waiver's `reason` is 1 to 1,000 bytes.
- A page has 50 rows, or a `limit` of up to 200. A page of large rows ends early.
- A line shows up to 50 near matches. If it was among too many similar numbers, it has
  `may_have_more_near_matches`. The rest are in their reports' `extras`, and can be confirmed all the
  same.

### Memory and time

- Records are never removed, and all of them are also held in memory. A contrived one takes about 10 MB.
  There's no quota, since every account is a member of staff whom the admin added.
- An upload reads every shortage, open or closed, of the items that it found. So a large upload can run
  out of time if each of its articles has dozens of shortages. It then gets 422 `over_cpu`, and saves
  nothing.
- A decision about a very large bag can run out of time too, if each of its articles has a few thousand
  sightings.
- The first start on data from before the current rules for returns works those out afresh, which takes
  about 3 s for 100,000 lines.

### What it can get wrong

- Bag labels are taken never to be used again, so two bags with one label count as one bag.
- Manifests name no destination. So a bag that was sent by mistake, and is recorded with its list, may
  seem to be just on its way. And an extra that's seen on the way can close the shortage of an article
  that's lost later.
- In a short record, a sealed bag still counts as opened if it's left out, if it's miscopied by more
  than one slip, or if it's miscopied as another listed bag.
- A manifest's slip in an article's letters passes the check digit, so a confirmation takes it as the
  true number.
- A slip can't be confirmed once its line has turned up, or if the true number was on its finder's list.
- A pending report has no shortages yet, so its missing items give no `would_reopen`.
- If one shortage missed an article under a slip and another under its true number, the two keep
  separate returns, even once the slip is confirmed. A supervisor can waive the wrong one.

### What offices can learn of each other

- Any postmaster can see where an item was found, and whether it was confirmed as some office's missing
  one. Ids show when they were made.
- If her own shortage is still open after an item was seen elsewhere, she can work out that it was on
  that office's list.
- A return that she holds tells her which office missed the item. Its place in the list, or a page's
  `next`, gives away when it turned up.

## What's proved and what's tested

`stet prove` checks the proofs, and `stet test --scripts` runs the tests.

The proofs cover every input, and trust the server library and its store. Those about what may be
stored cover every route, starting from an empty store. Nothing checks them of data that an earlier
build saved. Those about what an upload, an acceptance, a confirmation, a note, a waiver or a lookup has
to do are proved of its function, and it's only tested that the route calls that.

Two rules are checked at run time, and not proved: only an opened bag has contents, and a reference
names one record.

### Records and reports

It's proved that:
- A manifest is only read if it has no item twice. Each listed item was then found, or is in `missing`
  or `unchecked`, and only one of those.
- An item is unchecked just when it wasn't found, and its bag was left unopened or is itself unchecked.
- `extras` is just what was found and isn't listed.
- A missing bag makes one entry in `missing`. All that went missing inside it is beneath it, and nothing
  else is. No item is in two entries.
- No bag is taken for two. Of the listed items that were found and aren't in `misplaced`, two were found
  in one bag just when they're listed in one.

It's only tested that:
- The nested JSON is read correctly, and the findings are stored with their record.
- Numbers are read and their check digits are checked correctly, and case, spaces and hyphens make no
  difference to any request.
- `likely_copying_errors` and `failed_check_digits` are right, and so is the order of `missing` and of a
  bag's contents.
- Items are called misplaced when they all moved together to another bag, and never without cause. The
  right labels are taken as one bag's.

### Short records

It's proved that:
- Nothing in a record's `not_found` is read as found.
- Writing a short record out in full keeps all that the postmaster wrote. It adds just the listed items
  that she didn't mention, each in its listed place, if that's loose or in a bag that counts as found
  and opened. It adds nothing to a bag that she wrote as an `unopened_bag`.

It's only tested that:
- A record is written out in this way just when it has `rest_as_listed`, and the result is stored.
- Its order, its limits and its refusals are right, including that of a miscopied sealed bag.
- It has the same report and effects as the full record, and counts as its repeat.

### Sightings and locations

It's proved that:
- All that an upload found is stored as seen.
- Each stored sighting is of something that a record found, at that record's office and time, and the
  record isn't rejected. So being listed in a bag that the record has as unopened can't make one. But a
  short record that isn't refused finds the contents of a sealed bag that isn't written down under its
  own label.
- A sighting only changes when its report is rejected, or it's an extra that's confirmed.
- A manifest's confirmed slip that fails its check digit has the same last known location as its true
  number, which is that of its latest confirmed sighting.
- The location is a stored sighting under the true number or one of its slips, and none of theirs has a
  later observation time. Which office saw a number last doesn't depend on the sightings' order.
- An upload never calls the function that reads all of an item's sightings.

It's only tested that:
- A confirmed extra also stays under the number that it was found as just when it should.
- The right sighting wins a tie, and a return's `last_seen` is the item's location.
- Requests finish in time, however often an item has been seen.

### Shortages

It's proved that:
- Accepting a report opens a shortage for each entry in `missing`. Every shortage is such an entry,
  keeps all its lines and is never removed.
- A shortage is closed just when each of its articles has turned up, and so has each bag with nothing
  missing inside it.
- After every change, a line has turned up only if there's a stored sighting under exactly its number,
  from after the dispatch. One from after it was missed is always enough.

It's only tested that:
- No entry gets a second shortage later.
- The right sightings count between the dispatch and the time that it was missed, and the earliest is
  the one shown.

### Near matches and confirmations

It's proved that:
- Only a supervisor's request files a sighting under another number than its finder wrote, and that uses
  up the extra. It confirms just the match that it names.
- A line offers at most 50 near matches.
- Without `reopen`, a confirmation leaves every line that had turned up with a `turned_up`.
- A refused confirmation changes nothing.

It's only tested that:
- The right numbers count as one slip apart, and the right extras are offered. A line that hides one
  says that it may have more.
- `would_reopen` is only given when it's needed, and names the right shortage, and `reopen` gets past it.

### Returns, notes and waivers

It's proved that:
- A return only counts as `home` if a record that isn't rejected found the item at its `to` office, no
  earlier than the time stored for its turning up. If its number is a manifest's confirmed slip, finding
  the true number counts too.
- Neither a note nor a waiver changes a sighting or a shortage, and so no location, `turned_up` or
  shortage's status. A refused one changes nothing.

It's only tested that:
- The right items have a return, and to the right office, so that one which found the item itself takes
  no other's. A return's stored office and time are its shortage's.
- What has come back is `home`, and the other statuses are right. Replies, and lists by `status`, give
  the status that a return has now.
- The right notes and waivers are refused, and a waiver stands for as long as it should.

### Who may write and read

It's proved that:
- Only an office's postmaster adds its records and its notes, and they're never changed or removed.
- Only a supervisor waives a return or decides a report, and a report is decided only once.
- Only the admin makes someone a postmaster or a supervisor.
- The functions that look up a report or a shortage give it just to its office and to supervisors.
  Another postmaster gets the same refusal as if it didn't exist.
- The function that lists returns gives a postmaster only those to her office, and those last seen at it
  that aren't `home`. That holds because it checks each of them on every call.

It's only tested that:
- A valid request is accepted, and uploads survive crashes, repeats and races.
- The routes use those functions, replies and lists show what they should, and no return is left out.
- No count gives away another office's records.

### The tests

The tests in src/scenes run the whole server on a simulated network, disk and clock. Some compare it
with a plain model (src/model.tests) after each step of generated runs. Those have short records, nested
and unopened bags, slips on either side, decisions, confirmations, notes, waivers, repeats and power
cuts.

The scripts in test/ call the built server. test/run.stet sends the largest records, and floods it with
near matches and sightings. test/returns.stet sends the largest record astray and home again, and
test/short_records.stet sends the largest short ones.
