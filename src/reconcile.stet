// The steps that change the records. Each keeps the tables in step with one another.
import ./report { Comparison, Report }
import ./sighting { sightings_in }
import ./state { State, sighting_key }

pub fn add_report(edit state: State, id: Str, report: Report, take comparison: Comparison) {
  for sighting in sightings_in(id, report.heading, comparison.manifest, comparison.found) {
    state.sightings.insert(sighting_key(sighting.item, id), sighting)
  }

  state.reports.insert(id, report)
  state.comparisons.insert(id, comparison)
}
