// Compares a manifest with what was found, and sorts the differences into a report's sections.
import json { Json }
import ./fate { Fate, decide }
import ./item { Item, Kind, Number }
import ./listing { Listing, Placed }

// `contents` is all that went missing inside a bag, at any depth, in the manifest's order.
pub data Missing { item: Placed, contents: List<Placed> }

// An item that was loose has no bag.
pub data Misplaced { kind: Kind, number: Number, listed_in: Number?, found_in: Number? }

pub data CopyingError { kind: Kind, listed_as: Number, found_as: Number }

// A likely copying error is only a suggestion, so its two items stay in `missing` and `extras`.
pub data Findings is Json {
  missing: List<Missing>,
  misplaced: List<Misplaced>,
  extras: List<Placed>,
  likely_copying_errors: List<CopyingError>,
  failed_check_digits: List<Number>,
  unchecked: List<Placed>,
}

pub fn compare(manifest: Listing, found: Listing) -> Findings {
  fates = decide(manifest, found)
  listed = Set.of(manifest.items())
  extras = found.lines.filter(line => not listed.has(line.item)).map(line => found.placed(line))
  lost = lines_where(manifest, fates, fate => fate is :missing(_))
  likely_copying_errors = near_pairs(lost, extras)
  written = manifest.items() + extras.map(extra => extra.item())

  Findings {
    missing: group_missing(manifest, fates),
    misplaced: find_misplaced(manifest, found, likely_copying_errors),
    extras,
    likely_copying_errors,
    failed_check_digits: written.filter(item => item.fails_check()).map(item => item.number),
    unchecked: lines_where(manifest, fates, fate => fate is :unchecked),
  }
}

fn lines_where(manifest: Listing, fates: [Fate], is_wanted: fn(Fate) -> Bool) -> List<Placed> {
  var wanted = List<Placed>()
  for at, line in manifest.lines {
    if is_wanted(fates[at]) { wanted.push(manifest.placed(line)) }
  }

  wanted
}

fn group_missing(manifest: Listing, fates: [Fate]) -> List<Missing> {
  var groups = Map<Size, Missing>()
  for at, line in manifest.lines {
    :missing(top) = fates[at] else continue
    if top == at {
      groups[at] = Missing { item: manifest.placed(line), contents: [] }
    } else {
      edit bag = groups.get(top) else panic("a bag comes before its contents")
      bag.contents.push(manifest.placed(line))
    }
  }

  groups.values()
}

fn near_pairs(lost: [Placed], extras: [Placed]) -> List<CopyingError> {
  extra_items = extras.map(extra => extra.item())
  var pairs = List<CopyingError>()
  for listed in lost.map(placed => placed.item()) {
    for extra in extra_items {
      if listed.is_near(extra) {
        pairs.push(CopyingError {
          kind: listed.kind,
          listed_as: listed.number,
          found_as: extra.number,
        })
      }
    }
  }

  pairs
}

// Only an item's own bag is compared, so a misplaced bag's contents aren't misplaced as well. Nor
// are those of a bag whose label seems to be miscopied.
fn find_misplaced(manifest: Listing, found: Listing, miscopied: [CopyingError]) -> List<Misplaced> {
  places = Map.of(found.lines, line => (line.item, found.placed(line)))
  same_bags =
    Set.of(miscopied.filter(pair => pair.kind is :bag).map(pair => (pair.listed_as, pair.found_as)))

  manifest.lines.filter_map(line => {
    found_in = (try places.get(line.item)).inside
    listed_in = manifest.placed(line).inside
    if listed_in == found_in { return none }
    if (listed_in, found_in) is (some(listed), some(written)) and same_bags.has((listed, written)) {
      return none
    }

    Misplaced { kind: line.item.kind, number: line.item.number, listed_in, found_in }
  })
}
