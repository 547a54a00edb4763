// Decides what became of each item on a manifest.
import ./item { Item }
import ./listing { Listing }

// An unchecked item is listed inside a bag that wasn't opened, so it's neither seen nor missing.
// A missing item is reported under the line at `top`: the missing bag that it went with, or itself.
pub type Fate = seen | unchecked | missing(top: Size)

pub spec fn was_seen(found: Listing, item: Item) -> Bool {
  found.lines.any(line => line.item == item)
}

pub spec fn was_left_unopened(found: Listing, item: Item) -> Bool {
  found.lines.any(line => line.item == item and not line.is_opened)
}

spec fn is_right(fates: [Fate], manifest: Listing, found: Listing, at: Int) -> Bool {
  line = manifest.lines[at]
  if was_seen(found, line.item) { return fates[at] is :seen }

  parent = line.parent else return fates[at] is :missing(top) and top == at
  if fates[parent] is :unchecked or was_left_unopened(found, manifest.lines[parent].item) {
    return fates[at] is :unchecked
  }

  if fates[parent] is :missing(_) { return fates[at] == fates[parent] }
  fates[at] is :missing(top) and top == at
}

// Returns a fate for each line of the manifest.
pub fn decide(manifest: Listing, found: Listing) -> List<Fate> {
  claim result.size == manifest.lines.size
  claim every at in 0..result.size { is_right(result, manifest, found, at) }

  // Nothing counts as seen unless the postmaster says that she saw it.
  claim every at in 0..result.size {
    (result[at] is :seen) == was_seen(found, manifest.lines[at].item)
  }

  // No missing item is filed under a line that isn't itself reported.
  claim every at in 0..result.size {
    if result[at] is :missing(top) { top <= at and result[top] == :missing(top) }
  }

  seen = Set.of(found.items())
  unopened = Set.of(found.lines.filter(line => not line.is_opened).map(line => line.item))

  var fates = List<Fate>()
  for at, line in manifest.lines {
    fate: Fate = match line.parent {
      _ if seen.has(line.item) => :seen
      some(parent) if unopened.has(manifest.lines[parent].item) => :unchecked
      some(parent) if fates[parent] is not :seen => fates[parent]
      else => :missing(at)
    }

    fates.push(fate)
  }

  fates
}
