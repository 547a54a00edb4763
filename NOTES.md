# Notes

## Open questions for the owner
- **Do bag labels have a check digit?** The spec names no scheme. Articles are checked as UPU S10
  numbers, such as EE123456785IN. Bag labels are taken as written, since a guessed scheme would
  flag real labels.
- **Who enters the manifest?** The list travels with the bag, so the postmaster uploads it as part
  of her opening record. Nothing compares it with the sending office's copy.
- **What if the supervisor won't accept a report?** The spec only speaks of accepting. A supervisor
  may also reject one, since a mistaken upload would otherwise close shortages for good.
- **Can an office close its own shortage?** The spec speaks of other branches. An article that
  reaches the same office in a later bag closes it too.

## Rules that must always hold
1. A missing bag is reported once, with its contents beneath it.
2. Nothing on my list goes unaccounted for: it was found, it's missing, or it's in a bag that I
   haven't opened.
3. An unopened bag's contents are never marked as seen.
4. Each article has one last known location, decided by when it was seen and not by when the
   record was uploaded.
5. A shortage closes only when its articles have turned up, and never on a near match that a
   supervisor hasn't confirmed.
6. Only an office's postmaster uploads its records, and only a supervisor accepts a report.
7. An upload that was acknowledged is never lost, and one that's sent again isn't counted twice.
