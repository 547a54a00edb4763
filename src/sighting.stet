// Where and when an item was seen.
import ./findings { Misplaced }
import ./item { Item, Number }
import ./listing { Listing }
import ./report { Heading, Signature }

// Why the sighting is filed under its item's number.
pub type Basis =
  | listed
  | extra
  | miscopied_on_list  // It was an extra, until it was confirmed as what a manifest had miscopied.
  | confirmed(Confirmation)  // It was found under another number.

pub data Confirmation { found_as: Number, signature: Signature }

pub data Sighting {
  item: Item,
  report_id: Text,
  heading: Heading,
  inside: Number?,
  basis: Basis,
  // It was an extra, until it was confirmed as an item on its finder's own list.
  is_listed_after_all: Bool = false,
  is_misplaced: Bool = false,  // It's in its report's `misplaced`.
}

// The item as its finder wrote it down.
pub fn Sighting.found_as(self) -> Item {
  :confirmed(confirmation) = @basis else return @item
  Item { kind: @item.kind, number: confirmation.found_as }
}

pub fn Sighting.is_among(self, found: Listing) -> Bool {
  written = @found_as()
  found.lines.any(line => line.item == written and found.bag_of(line)?.number == @inside)
}

// The manifest only says which sightings are extras. It can't add one, as for what it lists inside
// an unopened bag.
pub fn sightings_in(
  report_id: Str,
  heading: Heading,
  manifest: Listing,
  found: Listing,
  misplaced: [Misplaced],
) -> List<Sighting> {
  claim result.size == found.lines.size
  claim every at, sighting in result {
    sighting.item == found.lines[at].item and sighting.heading == heading
  }

  claim every sighting in result {
    sighting.report_id == report_id
      and sighting.basis is :listed | :extra
      and sighting.is_among(found)
  }

  claim every sighting in result {
    (sighting.basis is :listed) == manifest.lines.any(line => line.item == sighting.item)
  }

  listed = Set.of(manifest.items())
  out_of_place = Set.of(misplaced.map(moved => Item { kind: moved.kind, number: moved.number }))
  found.lines.map(line => Sighting {
    item: line.item,
    report_id,
    heading,
    inside: found.bag_of(line)?.number,
    basis: if listed.has(line.item) { :listed } else { :extra },
    is_misplaced: out_of_place.has(line.item),
  })
}

pub fn Sighting.rank(self) -> (Moment, Text, Text) { @heading.rank() }

pub fn last_known(sightings: [Sighting]) -> Sighting? {
  claim (result is none) == sightings.is_empty()
  claim if result is some(last) {
    sightings.has(last)
      and sightings.all(other => other.heading.observed_at <= last.heading.observed_at)
  }

  sightings.max_by(sighting => sighting.rank())
}

pub proof fn upload_order_never_moves_an_item(a: [Sighting], b: [Sighting]) {
  require is_permutation(a, b)
  claim last_known(a)?.heading.office == last_known(b)?.heading.office
}
