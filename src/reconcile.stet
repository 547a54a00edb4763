// The steps that change the records. Each keeps the tables in step with one another.
import error
import ./access { Supervisor }
import ./report { Comparison, Decision, Report, Verdict }
import ./sighting { sightings_in }
import ./state { State, sighting_key }

pub fn add_report(edit state: State, id: Str, report: Report, take comparison: Comparison) {
  for sighting in sightings_in(id, report.heading, comparison.manifest, comparison.found) {
    state.sightings.insert(sighting_key(sighting.item, id), sighting)
  }

  state.reports.insert(id, report)
  state.comparisons.insert(id, comparison)
}

// A decision is final, and repeating it changes nothing.
pub fn decide(edit state: State, id: Str, verdict: Verdict, supervisor: Supervisor) -> Report {
  var report = error.found(state.reports.get(id))
  if report.decision is some(earlier) {
    if earlier.verdict != verdict { fail error.conflict(code: "already_{earlier.verdict}") }
    return report
  }

  report.decision = Decision { verdict, signature: supervisor.signature }
  state.reports.put(id, report)
  if verdict is :rejected { withdraw_sightings(edit state, id) }
  report
}

fn withdraw_sightings(edit state: State, report_id: Str) {
  for key in state.sightings.all_with_key(it => it.report, report_id).keys() {
    state.sightings.remove(key)
  }
}
