// Compares a manifest with what was found, and sorts the differences into a report's sections.
import json { Json }
import ./fate { Fate, decide }
import ./item { Item, Kind, Number }
import ./listing { Listing, Placed }

// `contents` is all that went missing inside a bag, at any depth, in the manifest's order.
pub data Missing { item: Placed, contents: List<Placed> }

spec fn Missing.names(self, item: Item) -> Bool {
  @item.item() == item or @contents.any(placed => placed.item() == item)
}

spec fn share_no_item(entries: [Missing]) -> Bool {
  every later in 0..entries.size {
    every earlier in 0..later {
      every item: Item {
        not (entries[earlier].names(item) and entries[later].names(item))
      }
    }
  }
}

// An item that was loose has no bag.
pub data Misplaced { kind: Kind, number: Number, listed_in: Number?, found_in: Number? }

pub data CopyingError { kind: Kind, listed_as: Number, found_as: Number }

// A likely copying error is only a suggestion, so its two items stay in `missing` and `extras`.
pub data Findings is Json {
  missing: List<Missing>,
  misplaced: List<Misplaced>,
  extras: List<Placed>,
  likely_copying_errors: List<CopyingError>,
  failed_check_digits: List<Number>,
  unchecked: List<Placed>,
}

pub fn compare(manifest: Listing, found: Listing) -> Findings {
  claim result.missing == group_missing(manifest, decide(manifest, found))

  // Nothing that the postmaster found is called missing, by itself or beneath a bag.
  claim every entry in result.missing {
    every line in found.lines { not entry.names(line.item) }
  }

  claim if manifest.has_no_repeats() { share_no_item(result.missing) }

  fates = decide(manifest, found)
  listed = Set.of(manifest.items())
  extras = found.lines.filter(line => not listed.has(line.item)).map(line => found.placed(line))
  lost = lines_where(manifest, at => fates[at] is :missing(_))
  likely_copying_errors = near_pairs(lost, extras)
  written = manifest.items() + extras.map(extra => extra.item())

  Findings {
    missing: group_missing(manifest, fates),
    misplaced: find_misplaced(manifest, found, likely_copying_errors),
    extras,
    likely_copying_errors,
    failed_check_digits: written.filter(item => item.fails_check()).map(item => item.number),
    unchecked: lines_where(manifest, at => fates[at] is :unchecked),
  }
}

fn positions(manifest: Listing) -> List<Size> {
  List.filled_by(manifest.lines.size, at => Size(at))
}

fn lines_where(manifest: Listing, is_wanted: fn(Size) -> Bool) -> List<Placed> {
  positions(manifest).filter(is_wanted).map(at => manifest.placed(manifest.lines[at]))
}

fn group_missing(manifest: Listing, fates: [Fate]) -> List<Missing> {
  require fates.size == manifest.lines.size

  // There's one entry for each item that didn't go missing with its bag, and no other.
  claim result.size == positions(manifest).count(at => fates[at] == :missing(at))
  claim every top in 0..fates.size {
    if fates[top] == :missing(top) { result.has(missing_under(manifest, fates, top)) }
  }

  claim every entry in result {
    any top in 0..fates.size {
      fates[top] == :missing(top) and entry == missing_under(manifest, fates, top)
    }
  }

  claim if manifest.has_no_repeats() { share_no_item(result) }

  tops = positions(manifest).filter(at => fates[at] == :missing(at))
  prove every later in 0..tops.size {
    every earlier in 0..later { tops[earlier] < tops[later] }
  }

  tops.map(top => missing_under(manifest, fates, top))
}

fn missing_under(manifest: Listing, fates: [Fate], top: Size) -> Missing {
  require top < fates.size and fates.size == manifest.lines.size

  claim result.item == manifest.placed(manifest.lines[top])
  claim every at in 0..fates.size {
    if at != top and fates[at] == :missing(top) {
      result.contents.any(placed => placed.item() == manifest.lines[at].item)
    }
  }

  // Nothing else is beneath it, and nothing is there twice.
  claim every placed in result.contents {
    any at in 0..fates.size {
      at != top and fates[at] == :missing(top) and placed == manifest.placed(manifest.lines[at])
    }
  }

  claim result.contents.size
    == range_list(0, fates.size).count(at => at != top and fates[at] == :missing(top))

  contents = lines_where(manifest, at => at != top and fates[at] == :missing(top))
  Missing { item: manifest.placed(manifest.lines[top]), contents }
}

fn near_pairs(lost: [Placed], extras: [Placed]) -> List<CopyingError> {
  extra_items = extras.map(extra => extra.item())
  var pairs = List<CopyingError>()
  for listed in lost.map(placed => placed.item()) {
    for extra in extra_items {
      if listed.is_near(extra) {
        pairs.push(CopyingError {
          kind: listed.kind,
          listed_as: listed.number,
          found_as: extra.number,
        })
      }
    }
  }

  pairs
}

// Only an item's own bag is compared, so a misplaced bag's contents aren't misplaced as well. Nor
// are those of a bag whose label seems to be miscopied.
fn find_misplaced(manifest: Listing, found: Listing, miscopied: [CopyingError]) -> List<Misplaced> {
  places = Map.of(found.lines, line => (line.item, found.placed(line)))
  same_bags =
    Set.of(miscopied.filter(pair => pair.kind is :bag).map(pair => (pair.listed_as, pair.found_as)))

  manifest.lines.filter_map(line => {
    found_in = (try places.get(line.item)).inside
    listed_in = manifest.placed(line).inside
    if listed_in == found_in { return none }
    if (listed_in, found_in) is (some(listed), some(written)) and same_bags.has((listed, written)) {
      return none
    }

    Misplaced { kind: line.item.kind, number: line.item.number, listed_in, found_in }
  })
}
