// A short record has only what differs from its manifest. It's written out in full as soon as it's
// read, so nothing else has to know that it was short.
import ./item { Item, Number }
import ./listing { Listing }

pub type NotFoundError = unlisted(Number) | also_found(Number) | repeated(Number)

// Returns all that was found: what the postmaster wrote, and then the rest as it's listed.
pub fn write_out(manifest: Listing, written: Listing, not_found: [Item]) -> Listing {
  check_not_found(manifest, written, not_found)
  mentioned = Set.of(written.items() + not_found)
  rest = manifest.spots().filter(spot => not mentioned.has(spot.item))
  Listing.from_spots(written.spots() + rest)
}

fn check_not_found(manifest: Listing, written: Listing, not_found: [Item]) {
  (listed, found) = (Set.of(manifest.items()), Set.of(written.items()))
  var earlier = Set<Item>()
  for item in not_found {
    if not listed.has(item) { fail NotFoundError.unlisted(item.number) }
    if found.has(item) { fail NotFoundError.also_found(item.number) }
    if earlier.has(item) { fail NotFoundError.repeated(item.number) }
    earlier.add(item)
  }
}
