# Reviews

The bugs below are fixed, and the owner has answered the questions. The first review's 1 and 2, and the
second's 1, changed the rules. The rest stay as built. NOTES.md and README.md say what holds today.

## 2027-01-08, of 09e3455

Two bugs, both seen in the built server. Below, all times are on one past day. Mail is dispatched at
06:00 and observed at 10:00, unless the case says otherwise.

### Bugs

**1. An article gets two last known locations, and its return stays at an office that it has left.**
S is EE124356785IN, a manifest's slip that fails its check digit. T is its true number, EE123456785IN.

1. Rampur lists S and finds nothing. The supervisor accepts the report.
2. Sonpur finds T as an extra at 12:00, and the supervisor confirms it as S. Sonpur notes it as sent
   at 13:00, under S, as README.md tells her to.
3. Tilpur gets it on the way, listed as S. She uploads a short record with nothing that differs,
   dispatched at 13:00 and observed at 14:00. (A full record with S in `found` does the same.)
4. Udaipur finds T as an extra, dispatched at 15:00 and observed at 16:00.

The right answer is Udaipur at 16:00, under either number. SPEC.md gives each article one last known
location, by observation time. NOTES.md says that asking by the manifest's number "gives wherever the
true one has been seen since". So the return should be `held` at Udaipur.

The program gives Udaipur for T, and Tilpur at 14:00 for S. The return is `held` at Tilpur. Udaipur,
who has the article, gets an empty `GET /returns`, and 409 `not_held_here` when she notes either number.

The numbers disagree from step 3 on, when S gives Tilpur and T still gives Sonpur. If it's Rampur who
lists and finds T in step 4, the return is `home`, but its `last_seen` and S's location are still
Tilpur, also after a restart.

**2. A confirmation refuses numbers with spaces, hyphens or small letters.** After step 1 and Sonpur's
upload above, send `POST /shortages/:id/confirmations` with `"listed_as": "ee 124356785 in"`, or with
`"found_as": "EE-123456785-IN"`.

The right answer is 204. NOTES.md says that "case, spaces and hyphens in a number are ignored", as
they are in uploads and lookups. The program answers 400, with `listed_as: isn't valid` or
`found_as: isn't valid`. The same request with bare capitals gets 204.

### For the owner to decide

Each of these was seen, and follows the rules as they're written, but could hurt a user.

1. **Should a short record warn of a miscopied label on an unopened bag?** Sonpur's manifest is RB20
   with an article in it. She leaves it sealed, and writes it as the `unopened_bag` RB02. The report has
   RB02 as an extra, and no likely copying error. RB20 counts as found and opened, and the article as
   seen, which closed Rampur's shortage of it. Forgetting to write the sealed bag does the same, with
   no findings at all. The ticket's rule gives this, but SPEC.md says that an unopened bag's contents
   are never marked as seen.
2. **Should an article be short at the office that has it?** Y is listed in RB20. Rampur finds it beside
   RB20, which she leaves unopened. At 14:00 she opens RB20, and uploads its part of the manifest, as
   README.md says. Y isn't in the bag, so it's `missing`. Accepting that opens a shortage that stays
   open, while Y's location is Rampur at 10:00.
3. **Are bag labels used again?** Rampur misses a bag with an article in it. Next day Sonpur gets other
   mail, as listed, in a bag with that label. She's shown the bag as `held` for Rampur.
4. **Should a pending report warn against a confirmation?** Rampur's pending report misses
   EE123456785IN, and Sonpur finds just that. Confirming it as Tilpur's RE123456785IN gets 204. Once
   Rampur's report is accepted, her shortage is open and her article is `never_seen`.
5. **Should `not_found` be refused inside an unopened bag?** This is the open question in NOTES.md. The
   record gets 201 and the item is `unchecked`, so a loss that she reported opens no shortage.
6. **Should the same mail under a second reference get a warning?** Accepting both records opens two
   shortages for one article, and neither can be taken back.

The owner has already accepted these three, which behave as NOTES.md says. A missent bag that's opened
against its list at 09:00 leaves the shortage open. An extra that's seen at 08:00 closes the shortage
of an article that's missed at 10:00. A slip and its true number can show one article as `held` for
two offices.

### What else was tried, with no bug found

- 721 random runs of 22 steps, against a model written for this review. They had three offices, tied
  times, nested and unopened bags, decisions, 459 confirmations, notes and waivers. The model checked
  `turned_up`, shortages' statuses, who has a return, and locations. The filtered lists of returns were
  checked against the whole one. Only ten locations differed, each of a confirmed slip, as in bug 1.
  Each of 3,461 short records got 200 and the same report when it was sent again in full.
- A stranger, the admin, another office and a removed account. Another caller's `from`.
- Twelve copies of an upload at once, and twelve racing decisions.
- A kill during uploads, which lost none of the 259 that were acknowledged. A journal cut in half is
  refused at the start, and a data folder behind a link opens.
- Odd numbers, references and staff names. Misspelled, null and repeated fields. The years 0 and 9999,
  and a leap second. Nesting of 16 to 200 bags: a 17th bag is accepted if it's empty, which does no harm.
- The largest records, with dense near matches. 300 shortages of 400 articles under one bag label.
  Accepting the loss of a bag whose 1,999 articles were each seen 1,000 times. No request that was timed
  took a second.
- README.md's examples.

## 2027-01-08, a second review, of 4343372

No new bug. The code is as it was in the review above, so its two bugs are still open. Times are as
there.

### For the owner to decide

Each of these was seen in the built server, and follows the rules as they're written, but could hurt a
user. The weightiest is first.

1. **Should an office on the way take over another's return?** X is EE123456785IN.
   1. Rampur misses X, and the supervisor accepts that. Sonpur finds it at 12:00, and notes it as sent.
   2. Tilpur gets it on the way, dispatched at 13:00 and observed at 14:00. Her list has X, but she
      miscopies it in `found` as EE124356785IN.
   3. The supervisor accepts her report, and confirms the slip in her shortage.

   The only return is now to Tilpur, and is `home`, since she missed X last. Rampur never got X, but
   her shortage is closed and her `GET /returns` is empty. Tilpur isn't told whose it is, and gets 409
   `not_held_here` if she notes sending it on. Without the slip, it's `held` at Tilpur for Rampur. The
   same happens if Tilpur overlooks X, that's accepted, and she finds it an hour later.
2. **Should a supervisor be able to say which number is the true one?** The check digit doesn't cover
   an article's letters. Rampur's list has EF473100558IN, a slip for EE473100558IN, and she misses it.
   Sonpur finds the true number at 12:00, and the supervisor confirms it. The slip is taken as true, so
   the number on the article is now `never_seen`. Rampur lists and finds it under that number at 15:00.
   The slip's location is still Sonpur, and its return is still `held` there.
3. **Should more slips be open to confirmation?** Each of these gets 409 `no_such_near_match`.
   - EE200000010IN has turned up at Sonpur, who sends it back. Rampur records it, with no list, as
     EE200000100IN. Its line has already turned up, so the return stays `sent`, last seen at Sonpur.
   - Rampur's list has a slip that fails its check digit, and she misses it. At 12:00 Sonpur finds the
     true number, which is on her own list too. It isn't an extra, so the shortage stays open, with no
     near match.
4. **Are these two limits far enough off?** README.md names both gaps, and neither is likely in a
   village. Each request gets 422 `over_cpu`, and saves nothing.
   - Accepting the loss of a bag of 1,999 articles works when each has been seen 2,000 times, and fails
     at 3,000. The report then stays pending.
   - An upload that finds 2,000 articles works when each has 20 shortages, and fails at 40.

### What else was tried, with no bug found

- 420 random runs of 45 steps, against a new model of what the first review's left out. It checked all
  six sections of the findings and their order, near matches, `would_reopen`, which notes and waivers
  are refused, returns' statuses, and each office's pages of returns. It follows a slip as the program
  does, so it can't see bug 1.
- 901 more such runs that began on an earlier build, f0e711f or 41ae7b1, and went on with its data. Old
  records that were sent again got 200 and their first findings. Kills during the first starts on
  99,950 old lines lost none of their returns.
- A year of ten offices, with 3,650 records of 300 articles and reused bag labels. No upload or decision
  took 0.1 s. The lists had no row twice, and were the same after a kill. It took 650 MB of memory, and
  5.5 s to start.
- Two confirmations racing for one extra, and notes racing a waiver and a rejection. 24 of the largest
  uploads at once, and then their decisions.
- Full memory, a limit on the files' size, and a second server on the same folder. Each was refused, and
  no acknowledged record was lost.
- Shortages with dense near matches from records that have full manifests. No page took a second.
- Changing a password, logging out, removing staff with odd names, and the admin removing herself.
- Times before 1970 or with nanoseconds, sent again after a restart. An idempotency key. Sorted JSON
  keys 16 bags deep, and `contents` on an article or an unopened bag.
