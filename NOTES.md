# Notes

## Rules that must always hold
1. A missing bag is reported once, with its contents beneath it.
2. Nothing on my list goes unaccounted for: it was found, it's missing, or it's in a bag that I
   haven't opened.
3. An unopened bag's contents are never marked as seen.
4. Each article has one last known location, decided by when it was seen and not by when the
   record was uploaded.
5. A shortage closes only when its articles have turned up, and never on a near match that a
   supervisor hasn't confirmed.
6. Only an office's postmaster uploads its records, and only a supervisor accepts a report.
7. An upload that was acknowledged is never lost, and one that's sent again isn't counted twice.
8. No confirmation makes something that had turned up go missing again, unless the supervisor said
   `"reopen": true`.
9. A refused confirmation changes nothing.
10. In deciding what's misplaced, one found bag is never taken for two listed bags, nor one listed
    bag for two found ones.
11. Nothing is `home` until the office that missed it has found it.
12. Noting or waiving never changes a last known location, a `turned_up`, or whether a shortage is
    open.
13. Of another office's shortages, returns show a postmaster only the items last seen at her own
    office, and where they go.
14. A short record has the same report and effects as that record written out in full, unless it's
    refused.
15. No upload counts an item in its `not_found` as found.
16. An article has one last known location, whether I ask by a manifest's confirmed slip that fails
    its check digit, or by its true number.
17. An office that misses an item, and then is the first to find it, never gets a return that's owed
    to another office.
18. Case, spaces and hyphens in a number make no difference to any request.

## Other rules
Numbers
- Without its spaces and hyphens, a number has to be 1 to 32 letters or digits.
- Articles are checked as UPU S10 numbers. Bag labels have no check digit.
- A number that fails its check digit is flagged, and otherwise treated like any other.
- A number that's twice on a manifest, or twice among what was found, gets the upload refused.

Reports
- The postmaster enters the manifest, as part of her opening record. Nothing compares it with the
  sending office's copy.
- A supervisor may reject a report in place of accepting it.
- An item that's found in a bag other than its listed one is misplaced. That opens no shortage.
- A misplaced bag's contents aren't misplaced too.
- A pair of bags in `likely_copying_errors` is *linked* if something that's listed directly in one
  was found directly in the other. That keeps those items out of `misplaced`, but only if neither
  bag is in another linked pair.
- A report keeps the findings that it got when it was uploaded, even if these rules change.
- `observed_at` has to be after `dispatched_at`, and at most five minutes ahead of the server.
- What a record found counts as seen from its upload, without waiting for the supervisor.
- Of two sightings at the same time, the one whose office, and then reference, sorts last is the
  last known location.
- If one record has an article under several of its numbers, the one that was written with a right
  check digit gives the location, or else the slip that sorts first. So both numbers show `confirmed`.
- A location's `inside` is the bag's label as its finder wrote it, even if that's confirmed as a slip.
- A reference is compared exactly. The same mail under a second reference is a second record, and
  accepting both opens its shortages twice.
- A rejected record keeps its reference, so its correction needs a new one.

Short records
- With `rest_as_listed`, a manifest item that's in neither `found` nor `not_found` counts as found
  where it's listed, if it's loose or its bag was found and opened. Otherwise it wasn't found.
- So what's listed in a bag that she wrote as an `unopened_bag` stays `unchecked`, by rule 3. It does
  even if it's in `not_found`. The record is accepted, and that item opens no shortage.
- A bag that she doesn't mention counts as opened, unless the manifest has it as an `unopened_bag`.
- A short record is refused if its `found` has an `unopened_bag` that isn't on the manifest, and is one
  slip from a listed bag that she doesn't mention and that would count as found and opened.
- A repeat of a stored record gets 200, even with a label in doubt.
- In each bag, and among the loose items, her own entries come first, and then the rest in the
  manifest's order. The limits apply to that full `found`, and a repeat has to match it, in order.
- `not_found` may only have items if `rest_as_listed` is true. Each has to be on the manifest with
  that kind, not in `found`, and there just once.

Shortages
- An extra accounts for a missing item if it was seen after the manifest's dispatch, even if it was
  uploaded first. An item that was on its finder's own list does so only if it was seen after it
  was missed, since before then it may just have been on its way. That includes an extra that's
  confirmed as an item on its finder's list, though it does close that record's own shortage.
- So a confirmed slip on the way leaves a later shortage open, as the right number would have.
- For its finder's own shortages, an item in its report's `misplaced` counts as an extra does. That
  isn't so of a record that was stored before this rule.
- Manifests name no destination, so a missent bag that's opened against its list counts as on its
  way, and an extra that's seen on the way can close the shortage of an article that's lost later.
- An office may close its own shortage, by finding the item in later mail.
- A missing bag's shortage closes when all that went missing inside it has been seen, with or
  without the bags around it. A bag with nothing missing inside it has to be seen itself.
- One extra can be confirmed as only one missing item. It's offered as a near match even if another
  line has turned up by it.
- A confirmation's other refusals come before `would_reopen`. Repeating one that was made gets 204,
  with or without `reopen`.
- Confirming a slip on a manifest can need `reopen` too, since the extra then counts as having been
  on its finder's list.
- A confirmation takes the manifest's number as the true one, and the miscopied number loses that
  sighting. But if only the manifest's number fails its check digit, both numbers keep it, and
  share a location: the latest sighting under the true number or any of its slips.
- A confirmation is undone only by rejecting the extra's report, while that's still pending.

Returns
- An item has one return at most. It belongs to the shortage that missed the item last, by
  `observed_at` with ties broken as for locations, and exists while that line has a `turned_up`.
  Lines whose `turned_up` is at their own office are passed over, unless all the item's lines are so.
- An office isn't the first to find an item if another's extra is its line's `turned_up`.
- A manifest's confirmed slip and its true number keep separate returns, if a shortage missed each.
  A supervisor can waive the wrong one.
- A bag with missing contents has a return only while its shortage is open.
- Returns follow the records as they now stand, including those that an earlier build stored.
- A return is `home` if its shortage's office found it at or after the time of the line's
  `turned_up`. Otherwise it's `waived` if a waiver stands, `sent` if the office where it was last
  seen has a note from no earlier than that sighting, and else `held`.
- If the line's number was confirmed as a slip, and only it fails its check digit, finding the true
  number counts for `home` too. The confirmed sighting has to be from after the line's dispatch,
  since an older one may be of another article that was miscopied the same way.
- A note belongs to its number and its office, and not to a shortage. The earliest that fits is shown.
- Noting an item that's already `sent` stores nothing, though its `sent_at` is still checked. An item
  that's twice in one request is noted once.
- A waiver covers only its shortage's line. It stands until the sighting that was `last_seen` when it
  was given is rejected, or confirmed away from its number. A new waiver may then take its place.
- A postmaster sees the returns to her office, and those last seen at it that aren't `home`. The admin
  gets 403, as for the other lists.

Staff
- A postmaster has one office, and a supervisor oversees all of them. The admin reads no records.
- There's no quota, since every account is a member of staff whom the admin added.
- Someone who has forgotten their password is removed and added again. Their records stay.
