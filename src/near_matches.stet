// Finds the extras, at any office, that may be a missing item under a miscopied number.
import ./shortage { Shortage, Sought }
import ./sighting { Sighting }
import ./state { SightingKey, State, sighting_key }

// Whether a supervisor may confirm that this sighting is of the line's item.
pub fn is_near_match(state: State, shortage: Shortage, line: Sought, extra: Sighting) -> Bool {
  item = line.listed.item()
  line.turned_up is none
    and extra.basis is :extra
    and extra.item.is_near(item)
    // A record that has both numbers saw two different things.
    and not state.sightings.has(sighting_key(item, extra.report_id))
    // Once it's confirmed, it counts as it would have if its finder had written the item's number.
    and shortage.is_in_time(extra, was_expected: () => state.is_on_manifest(item, extra.report_id))
}

// A record of 2,000 labels in a row has about 30 that are near any one number.
const max_near_matches = 50

// The earliest comes first.
pub data NearMatches { extras: List<Sighting> = [], may_be_more: Bool = false }

pub fn near_matches_for(state: State, shortage: Shortage, line: Sought) -> NearMatches {
  // However much other offices upload, they can't make a shortage too large to show.
  claim result.extras.size <= max_near_matches

  claim every extra in result.extras {
    extra.basis is :extra
      and extra.item.kind == line.listed.kind
      and extra.item.is_near(line.listed.item())
  }

  claim if state.is_valid() {
    every extra in result.extras { state.holds(extra) }
  }

  if line.turned_up is not none { return NearMatches {} }

  // Each walk is limited too, or the search would still grow with what's stored.
  var keys = Set<SightingKey>(), is_cut_short = false
  for near_key in line.listed.item().near_keys() {
    earliest = state.sightings
      .all_by(it => it.extra_near)
      .under((line.listed.kind.name, near_key))
      .after((line.listed.kind.name, near_key, shortage.heading.dispatched_at))
      .limit(max_near_matches + 1)
      .keys()
    if earliest.size > max_near_matches { is_cut_short = true }
    keys.extend(earliest)
  }

  extras = keys
    .filter_map(key => state.sightings.get(key))
    .filter(extra => is_near_match(state, shortage, line, extra))
    .sorted_by(extra => extra.heading.observed_at)
  NearMatches {
    extras: extras.first_items(max_near_matches),
    may_be_more: is_cut_short or extras.size > max_near_matches,
  }
}
