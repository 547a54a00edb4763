// Finds the extras, at any office, that may be a missing item under a miscopied number.
import ./shortage { Shortage, Sought }
import ./sighting { Sighting }
import ./state { SightingKey, State, sighting_key }

// A record of 2,000 labels in a row has about 30 that are near any one number.
pub const max_near_matches = 50

pub fn near_matches_for(state: State, shortage: Shortage, line: Sought) -> List<Sighting> {
  // However much other offices upload, they can't make a shortage too large to show.
  claim result.size <= max_near_matches
  claim every extra in result {
    extra.basis is :extra
      and extra.item.kind == line.listed.kind
      and extra.item.is_near(line.listed.item())
  }

  claim if state.is_valid() {
    every extra in result { state.holds(extra) }
  }

  if line.turned_up is not none { return [] }

  item = line.listed.item()
  var keys = Set<SightingKey>()
  for near_key in item.near_keys() {
    invariant every key in keys { state.sightings.row(key)?.basis == :extra }

    keys.extend(state.sightings.all_with_key(it => it.extra_near, near_key).keys())
  }

  extras = keys.filter_map(key => state.sightings.get(key)).filter(extra => {
    // A record that has both numbers saw two different things.
    extra.item.is_near(item)
      and shortage.could_be_explained_by(extra)
      and not state.sightings.has(sighting_key(item, extra.report_id))
  })

  // Once confirmed, an extra counts as it would have without the slip. So it's no use if the item
  // was expected there, on its way here.
  earlier =
    Set.of(extras.filter(extra => shortage.was_missed_after(extra)).map(extra => extra.report_id))
  on_the_way = earlier.filter(report_id => state.is_on_manifest(item, report_id))
  extras.filter(extra => not on_the_way.has(extra.report_id))
}
