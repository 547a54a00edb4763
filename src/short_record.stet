// A short record has only what differs from its manifest. It's written out in full as soon as it's
// read, so nothing else has to know that it was short.
import ./listing { Listing }

// Returns all that was found: what the postmaster wrote, and then the rest as it's listed.
pub fn write_out(manifest: Listing, written: Listing) -> Listing {
  mentioned = Set.of(written.items())
  rest = manifest.spots().filter(spot => not mentioned.has(spot.item))
  Listing.from_spots(written.spots() + rest)
}
