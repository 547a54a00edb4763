// A short record has only what differs from its manifest. It's written out in full as soon as it's
// read, so nothing else has to know that it was short.
import ./fate { was_left_unopened, was_seen }
import ./item { Item, Number }
import ./listing { Listing, Spot, only_bags_are_opened }

pub type NotFoundError = unlisted(Number) | also_found(Number) | repeated(Number)

// Returns all that was found: what the postmaster wrote, and then the rest as it's listed.
pub fn write_out(manifest: Listing, written: Listing, not_found: [Item]) -> Listing {
  // What counts as found is just what she wrote, and the rest that's loose or in an opened bag.
  claim if succeeds {
    every spot in written.spots() { result.spots().has(spot) }
  }

  claim if succeeds {
    every spot in manifest.spots() {
      if not is_mentioned(spot.item, written, not_found) and result.can_hold(spot) {
        result.spots().has(spot)
      }
    }
  }

  claim if succeeds {
    every spot in result.spots() {
      written.spots().has(spot)
        or (manifest.spots().has(spot)
          and not is_mentioned(spot.item, written, not_found)
          and result.can_hold(spot))
    }
  }

  // She's never taken to have seen what she says isn't there, or the inside of a bag that she
  // didn't open.
  claim if succeeds {
    every line in result.lines {
      not not_found.has(line.item)
        and not (result.bag_of(line) is some(bag) and was_left_unopened(written, bag))
    }
  }

  // What's proved of a report needs these.
  claim if succeeds { result.has_no_repeats() }
  claim if succeeds
      and only_bags_are_opened(manifest.lines)
      and only_bags_are_opened(written.lines) {
    only_bags_are_opened(result.lines)
  }

  check_not_found(manifest, written, not_found)
  mentioned = Set.of(written.items() + not_found)
  rest = manifest.spots().filter(spot => not mentioned.has(spot.item))
  found = Listing.from_spots(written.spots() + rest)
  proof keeps_all(written, found, written.lines.size)
  found
}

// Each of her entries is loose or inside an earlier one, so none is left out.
proof fn keeps_all(written: Listing, found: Listing, count: Size) {
  require count <= written.lines.size
  require every spot in written.spots() {
    if found.can_hold(spot) { found.spots().has(spot) }
  }

  claim every at in 0..count { found.spots().has(written.spots()[at]) }

  if count > 0 { keeps_all(written, found, count - 1) }
}

spec fn is_mentioned(item: Item, written: Listing, not_found: [Item]) -> Bool {
  was_seen(written, item) or not_found.has(item)
}

fn check_not_found(manifest: Listing, written: Listing, not_found: [Item]) {
  claim if succeeds {
    every line in written.lines { not not_found.has(line.item) }
  }

  (listed, found) = (Set.of(manifest.items()), Set.of(written.items()))
  var earlier = Set<Item>()
  for item in not_found {
    if not listed.has(item) { fail NotFoundError.unlisted(item.number) }
    if found.has(item) { fail NotFoundError.also_found(item.number) }
    if earlier.has(item) { fail NotFoundError.repeated(item.number) }
    earlier.add(item)
  }
}

// A bag that she wrote as unopened, and a listed one that it may be a miscopy of.
pub data LabelInDoubt { sealed: Number, listed: Number }

// Looks for a bag that `found` has as opened only because she may have miscopied its label.
pub fn label_in_doubt(manifest: Listing, written: Listing, found: Listing) -> LabelInDoubt? {
  (on_manifest, her_own) = (Set.of(manifest.items()), Set.of(written.items()))
  taken_as_opened = found.lines.filter(line => line.is_opened and not her_own.has(line.item))
  for line in written.lines {
    if line.item.kind is :article or line.is_opened or on_manifest.has(line.item) { continue }
    if taken_as_opened.first_where(bag => bag.item.is_near(line.item)) is some(near) {
      return LabelInDoubt { sealed: line.item.number, listed: near.item.number }
    }
  }

  none
}
