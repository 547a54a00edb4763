// What's true of the tables between changes. It's proved of a new server and of every change, and
// none of it runs.
part of state

pub spec fn State.is_valid(self) -> Bool { @has_true_keys() and @has_true_sightings() }

pub proof fn new_state_is_valid() { claim State {}.is_valid() }

pub spec fn State.has_true_keys(self) -> Bool {
  every key: SightingKey {
    if @sightings.row(key) is some(sighting) {
      key == sighting_key(sighting.item, sighting.report_id)
    }
  }
}

spec fn State.has_true_sightings(self) -> Bool {
  every key: SightingKey {
    if @sightings.row(key) is some(sighting) { @vouches_for(sighting) }
  }
}

// A record that hasn't been rejected found it, there and then. Being on a manifest isn't enough,
// and that's the only place where an unopened bag's contents can be.
pub spec fn State.vouches_for(self, sighting: Sighting) -> Bool {
  report = @reports.row(sighting.report_id) else return false
  record = @comparisons.row(sighting.report_id) else return false
  report.decision?.verdict != :rejected
    and report.heading == sighting.heading
    and sighting.is_among(record.found)
}

pub spec fn State.holds(self, sighting: Sighting) -> Bool {
  @sightings.row(sighting_key(sighting.item, sighting.report_id)) == sighting
}
