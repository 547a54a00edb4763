// Compares a manifest with what was found, and sorts the differences into a report's sections.
import json { Json }
import ./fate { Fate, decide, was_left_unopened, was_seen }
import ./item { Item, Kind, Number }
import ./listing { Line, Listing, Placed, only_bags_are_opened }

// `contents` is all that went missing inside a bag, at any depth, in the manifest's order.
pub data Missing { item: Placed, contents: List<Placed> }

spec fn Missing.names(self, item: Item) -> Bool {
  @item.item() == item or @contents.any(placed => placed.item() == item)
}

spec fn share_no_item(entries: [Missing]) -> Bool {
  every later in 0..entries.size {
    every earlier in 0..later {
      every item: Item {
        not (entries[earlier].names(item) and entries[later].names(item))
      }
    }
  }
}

// An item that was loose has no bag.
pub data Misplaced { kind: Kind, number: Number, listed_in: Number?, found_in: Number? }

pub data CopyingError { kind: Kind, listed_as: Number, found_as: Number }

// Neither number is on the other side.
spec fn CopyingError.is_unmatched(self, manifest: Listing, found: Listing) -> Bool {
  found.lines.all(line => line.item != Item { kind: @kind, number: @listed_as })
    and manifest.lines.all(line => line.item != Item { kind: @kind, number: @found_as })
}

// A likely copying error is only a suggestion, so its two items stay in `missing` and `extras`.
pub data Findings is Json {
  missing: List<Missing>,
  misplaced: List<Misplaced>,
  extras: List<Placed>,
  likely_copying_errors: List<CopyingError>,
  failed_check_digits: List<Number>,
  unchecked: List<Placed>,
}

spec fn Findings.calls_missing(self, item: Item) -> Bool {
  @missing.any(entry => entry.names(item))
}

spec fn Findings.calls_unchecked(self, item: Item) -> Bool {
  @unchecked.any(placed => placed.item() == item)
}

// Of what isn't called misplaced, two items were found in one bag just when they're listed in one.
spec fn takes_no_bag_for_two(manifest: Listing, found: Listing, misplaced: [Misplaced]) -> Bool {
  every a in manifest.lines {
    every found_a in found.lines {
      every b in manifest.lines {
        every found_b in found.lines {
          if is_in_place(a, found_a, misplaced) and is_in_place(b, found_b, misplaced) {
            (manifest.bag_of(a) == manifest.bag_of(b))
              == (found.bag_of(found_a) == found.bag_of(found_b))
          }
        }
      }
    }
  }
}

spec fn is_in_place(listed: Line, seen: Line, misplaced: [Misplaced]) -> Bool {
  listed.item == seen.item
    and not misplaced.any(
      moved => moved.kind == seen.item.kind and moved.number == seen.item.number
    )
}

pub fn compare(manifest: Listing, found: Listing) -> Findings {
  claim result.missing == group_missing(manifest, decide(manifest, found))

  // Nothing that the postmaster found is called missing, by itself or beneath a bag.
  claim every entry in result.missing {
    every line in found.lines { not entry.names(line.item) }
  }

  claim if manifest.has_no_repeats() { share_no_item(result.missing) }

  // Nothing on the list goes unaccounted for.
  claim every line in manifest.lines {
    was_seen(found, line.item)
      or result.calls_missing(line.item)
      or result.calls_unchecked(line.item)
  }

  // What wasn't found is unchecked if it may be in an unopened bag, and otherwise missing. So no
  // loss is hidden, and nobody is blamed for what may still be there.
  claim if manifest.has_no_repeats() {
    every line in manifest.lines {
      is_out_of_sight = manifest.bag_of(line) is some(bag)
        and (was_left_unopened(found, bag) or result.calls_unchecked(bag))
      result.calls_unchecked(line.item) == (not was_seen(found, line.item) and is_out_of_sight)
        and result.calls_missing(line.item)
          == (not was_seen(found, line.item) and not is_out_of_sight)
    }
  }

  claim every placed in result.unchecked {
    manifest.lines.any(line => placed == manifest.placed(line))
  }

  // The extras are just what was found and isn't listed.
  claim every item: Item {
    result.extras.any(extra => extra.item() == item)
      == (was_seen(found, item) and manifest.lines.all(line => line.item != item))
  }

  claim if found.has_no_repeats()
      and only_bags_are_opened(manifest.lines)
      and only_bags_are_opened(found.lines) {
    takes_no_bag_for_two(manifest, found, result.misplaced)
  }

  fates = decide(manifest, found)
  listed = Set.of(manifest.items())
  extras = found.lines.filter(line => not listed.has(line.item)).map(line => found.placed(line))
  lost = lines_where(manifest, at => fates[at] is :missing(_))
  likely_copying_errors = near_pairs(lost, extras)
  written = manifest.items() + extras.map(extra => extra.item())

  findings = Findings {
    missing: group_missing(manifest, fates),
    misplaced: find_misplaced(manifest, found, likely_copying_errors),
    extras,
    likely_copying_errors,
    failed_check_digits: written.filter(item => item.fails_check()).map(item => item.number),
    unchecked: lines_where(manifest, at => fates[at] is :unchecked),
  }

  prove every at, line in manifest.lines {
    if fates[at] is :unchecked { findings.calls_unchecked(line.item) }
  }

  prove every at, line in manifest.lines {
    if fates[at] is :missing(_) { findings.calls_missing(line.item) }
  }

  prove every at, line in manifest.lines {
    if manifest.has_no_repeats() and findings.calls_unchecked(line.item) { fates[at] is :unchecked }
  }

  prove every at, line in manifest.lines {
    if manifest.has_no_repeats() and findings.calls_missing(line.item) { fates[at] is :missing(_) }
  }

  findings
}

fn positions(manifest: Listing) -> List<Size> {
  List.filled_by(manifest.lines.size, at => Size(at))
}

fn lines_where(manifest: Listing, is_wanted: fn(Size) -> Bool) -> List<Placed> {
  positions(manifest).filter(is_wanted).map(at => manifest.placed(manifest.lines[at]))
}

fn group_missing(manifest: Listing, fates: [Fate]) -> List<Missing> {
  require fates.size == manifest.lines.size

  // There's one entry for each item that didn't go missing with its bag, and no other.
  claim result.size == positions(manifest).count(at => fates[at] == :missing(at))
  claim every top in 0..fates.size {
    if fates[top] == :missing(top) { result.has(missing_under(manifest, fates, top)) }
  }

  claim every entry in result {
    any top in 0..fates.size {
      fates[top] == :missing(top) and entry == missing_under(manifest, fates, top)
    }
  }

  claim if manifest.has_no_repeats() { share_no_item(result) }

  tops = positions(manifest).filter(at => fates[at] == :missing(at))
  prove every later in 0..tops.size {
    every earlier in 0..later { tops[earlier] < tops[later] }
  }

  tops.map(top => missing_under(manifest, fates, top))
}

fn missing_under(manifest: Listing, fates: [Fate], top: Size) -> Missing {
  require top < fates.size and fates.size == manifest.lines.size

  claim result.item == manifest.placed(manifest.lines[top])
  claim every at in 0..fates.size {
    if at != top and fates[at] == :missing(top) {
      result.contents.any(placed => placed.item() == manifest.lines[at].item)
    }
  }

  // Nothing else is beneath it, and nothing is there twice.
  claim every placed in result.contents {
    any at in 0..fates.size {
      at != top and fates[at] == :missing(top) and placed == manifest.placed(manifest.lines[at])
    }
  }

  claim result.contents.size
    == range_list(0, fates.size).count(at => at != top and fates[at] == :missing(top))

  contents = lines_where(manifest, at => at != top and fates[at] == :missing(top))
  Missing { item: manifest.placed(manifest.lines[top]), contents }
}

fn near_pairs(lost: [Placed], extras: [Placed]) -> List<CopyingError> {
  claim every pair in result {
    lost.any(placed => placed.kind == pair.kind and placed.number == pair.listed_as)
      and extras.any(placed => placed.kind == pair.kind and placed.number == pair.found_as)
  }

  extra_items = extras.map(extra => extra.item())
  var pairs = List<CopyingError>()
  for listed in lost.map(placed => placed.item()) {
    for extra in extra_items {
      if listed.is_near(extra) {
        pairs.push(CopyingError {
          kind: listed.kind,
          listed_as: listed.number,
          found_as: extra.number,
        })
      }
    }
  }

  pairs
}

// Only an item's own bag is compared, so a misplaced bag's contents aren't misplaced as well. Nor
// are those of a bag whose label seems to be miscopied.
fn find_misplaced(manifest: Listing, found: Listing, miscopied: [CopyingError]) -> List<Misplaced> {
  claim if found.has_no_repeats()
      and only_bags_are_opened(manifest.lines)
      and only_bags_are_opened(found.lines)
      and miscopied.all(pair => pair.is_unmatched(manifest, found)) {
    takes_no_bag_for_two(manifest, found, result)
  }

  moved = in_other_bags(manifest, found)
  same_bags = taken_as_one_bag(miscopied, moved)
  moved.filter(item => not same_bags.has(item.bags()))
}

fn in_other_bags(manifest: Listing, found: Listing) -> List<Misplaced> {
  claim every listed in manifest.lines {
    every seen in found.lines {
      (listed_in, found_in) = (manifest.bag_of(listed)?.number, found.bag_of(seen)?.number)
      if found.has_no_repeats() and listed.item == seen.item and listed_in != found_in {
        result.has(Misplaced {
          kind: seen.item.kind,
          number: seen.item.number,
          listed_in,
          found_in,
        })
      }
    }
  }

  places = Map.of(found.lines, line => (line.item, found.placed(line)))
  manifest.lines.filter_map(line => {
    found_in = (try places.get(line.item)).inside
    listed_in = manifest.placed(line).inside
    if listed_in == found_in { return none }
    Misplaced { kind: line.item.kind, number: line.item.number, listed_in, found_in }
  })
}

data BagPair { listed: Number?, found: Number? }

fn Misplaced.bags(self) -> BagPair { BagPair { listed: @listed_in, found: @found_in } }

// Two near labels are linked if something that's listed in one was found in the other. A bag has
// only one label, so a link is no excuse if either of its bags is in another.
fn taken_as_one_bag(miscopied: [CopyingError], moved: [Misplaced]) -> Set<BagPair> {
  claim every a in result {
    every b in result { (a.listed == b.listed) == (a.found == b.found) }
  }

  claim every link in result {
    miscopied.any(
      pair => pair.kind is :bag and link.listed == pair.listed_as and link.found == pair.found_as
    )
  }

  moves = Set.of(moved.map(item => item.bags()))
  links = miscopied
    .filter(pair => pair.kind is :bag)
    .map(pair => BagPair { listed: pair.listed_as, found: pair.found_as })
    .filter(pair => moves.has(pair))
  Set.of(
    links.filter(
      link => links.all(other => (other.listed == link.listed) == (other.found == link.found))
    )
  )
}
