# Notes

## Rules that must always hold
1. A missing bag is reported once, with its contents beneath it.
2. Nothing on my list goes unaccounted for: it was found, it's missing, or it's in a bag that I
   haven't opened.
3. An unopened bag's contents are never marked as seen.
4. Each article has one last known location, decided by when it was seen and not by when the record
   was uploaded. It's the same whether I ask by its true number, or by a manifest's confirmed slip
   that fails its check digit.
5. A shortage closes only when its articles have turned up, and never on a near match that a
   supervisor hasn't confirmed.
6. Only an office's postmaster uploads its records, and only a supervisor accepts a report.
7. An upload that was acknowledged is never lost, and one that's sent again isn't counted twice.
8. No confirmation makes something that had turned up go missing again, unless the supervisor said
   `"reopen": true`. One that's refused, for any reason, changes nothing.
9. In deciding what's misplaced, one found bag is never taken for two listed bags, nor one listed
   bag for two found ones.
10. Nothing is `home` until the office that missed it has found it.
11. An office that misses an item, and then is the first to find it, never gets a return that's owed
    to another office. It isn't the first if another's extra is its line's `turned_up`.
12. Noting or waiving never changes a last known location, a `turned_up`, or whether a shortage is
    open.
13. Of another office's shortages, returns show a postmaster only the items last seen at her own
    office, and where they go.
14. A short record has the same report and effects as that record written out in full, unless it's
    refused. No upload counts an item in its `not_found` as found.
15. Case, spaces and hyphens in a number make no difference to any request.

## Other rules
These are the rules that neither SPEC.md nor README.md gives.

Records and reports
- The postmaster enters the manifest. Nothing compares it with the sending office's copy.
- A number that fails its check digit is flagged, and otherwise treated like any other.
- A number that's twice on a manifest, or twice among what was found, gets the upload refused. An
  article and a bag with one number are two items.
- A misplaced item opens no shortage, and a misplaced bag's contents aren't misplaced too.
- A pair of bags in `likely_copying_errors` is taken as one bag if something that's listed directly in
  one was found directly in the other, and neither bag is in another such pair.
- A report keeps the findings that it got when it was uploaded, even if these rules change.
- A reference is compared exactly. The same mail under a second reference is a second record, and
  accepting both opens its shortages twice.
- A rejected record keeps its reference, so its correction needs a new one.
- A repeat has to match the stored record in order. It then gets 200, even with a label in doubt.
- In a short record, a bag that she doesn't mention counts as unopened if the manifest has it as an
  `unopened_bag`.

Locations
- Of two sightings at the same time, the one whose office, and then reference, sorts last is the last
  known location.
- If one record has an article under several of its numbers, the one that was written with a right
  check digit gives the location, or else the slip that sorts first. So both numbers show `confirmed`.
- A location's `inside` is the bag's label as its finder wrote it, even if that's confirmed as a slip.

Shortages
- An extra accounts for a missing item if it was seen after the manifest's dispatch, even if it was
  uploaded first. An item that was on its finder's own list does so only if it was seen after it was
  missed, since before then it may just have been on its way. That includes an extra that's confirmed
  as an item on its finder's list, though it does close that record's own shortage.
- A misplaced item doesn't count as an extra for its finder's own shortages if its record was stored
  before that became a rule.
- An office may close its own shortage, by finding the item in later mail.

Confirmations
- One extra can be confirmed as only one missing item. It's offered as a near match even if another
  line has turned up by it.
- A confirmation's other refusals come before `would_reopen`. Repeating one that was made gets 204,
  with or without `reopen`.
- Confirming a slip on a manifest can need `reopen` too, since the extra then counts as having been on
  its finder's list.
- A confirmation is undone only by rejecting the extra's report, while that's still pending.

Returns
- An item has one return at most. Which shortage missed it last goes by `observed_at`, with ties broken
  as for locations, and the return exists only while that line has a `turned_up`.
- Finding a slip's true number only counts for `home` if the confirmed sighting is from after the
  line's dispatch, since an older one may be of another article that was miscopied the same way.
- A note belongs to its number and its office, and not to a shortage. The earliest that fits is shown.
- Noting an item that's already `sent` stores nothing, though its `sent_at` is still checked. An item
  that's twice in one request is noted once.
- A waiver covers only its shortage's line. It falls when its sighting is rejected, or confirmed away
  from its number, and a new waiver may then take its place.

Staff
- Someone who has forgotten their password is removed and added again. Their records stay.
