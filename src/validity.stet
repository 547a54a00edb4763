// What's true of the tables between changes. It's proved of a new server and of every change, and
// none of it runs.
part of state

pub spec fn State.is_valid(self) -> Bool {
  @has_true_keys() and @has_true_sightings() and @has_true_shortages() and @is_all_matched()
}

pub proof fn new_state_is_valid() { claim State {}.is_valid() }

pub spec fn State.has_true_keys(self) -> Bool {
  every key: SightingKey {
    if @sightings.row(key) is some(sighting) {
      key == sighting_key(sighting.item, sighting.report_id)
    }
  }
}

spec fn State.has_true_sightings(self) -> Bool {
  every key: SightingKey {
    if @sightings.row(key) is some(sighting) { @vouches_for(sighting) }
  }
}

// A record that hasn't been rejected found it, there and then. Being on a manifest isn't enough,
// and that's the only place where an unopened bag's contents can be.
pub spec fn State.vouches_for(self, sighting: Sighting) -> Bool {
  report = @reports.row(sighting.report_id) else return false
  record = @comparisons.row(sighting.report_id) else return false
  report.decision?.verdict != :rejected
    and report.heading == sighting.heading
    and sighting.is_among(record.found)
}

pub spec fn State.holds(self, sighting: Sighting) -> Bool {
  @sightings.row(sighting_key(sighting.item, sighting.report_id)) == sighting
}

// Each shortage is a whole entry from an accepted report's `missing`.
pub spec fn State.has_true_shortages(self) -> Bool {
  every id: Text {
    if @shortages.row(id) is some(shortage) {
      @reports.row(shortage.report_id) is some(report)
        and report.decision?.verdict == :accepted
        and report.heading == shortage.heading
        and @comparisons.row(shortage.report_id) is some(record)
        and record.findings.missing.any(entry => shortage.is_of(entry))
    }
  }
}

// Every line of every shortage is up to date.
pub spec fn State.is_all_matched(self) -> Bool {
  every id: Text {
    if @shortages.row(id) is some(shortage) {
      every line in shortage.lines { @is_matched(shortage, line) }
    }
  }
}

// The same, but for what one report says of these items.
pub spec fn State.is_matched_except(self, report_id: Str, items: [Item]) -> Bool {
  every id: Text {
    if @shortages.row(id) is some(shortage) {
      every line in shortage.lines {
        @is_matched_apart_from(report_id, shortage, line)
          and (items.has(line.listed.item()) or @is_matched(shortage, line))
      }
    }
  }
}

// A line has turned up just when a stored sighting of its very number explains it.
pub spec fn State.is_matched(self, shortage: Shortage, line: Sought) -> Bool {
  match line.turned_up {
    some(sighting) => @holds(sighting) and shortage.could_be_explained_by(sighting)
    none => every report_id: Text {
      if @sightings.row(sighting_key(line.listed.item(), report_id)) is some(sighting) {
        not shortage.could_be_explained_by(sighting)
      }
    }
  }
}

pub spec fn State.is_matched_apart_from(
  self,
  report_id: Str,
  shortage: Shortage,
  line: Sought,
) -> Bool {
  match line.turned_up {
    some(sighting) => shortage.could_be_explained_by(sighting)
      and (sighting.report_id == report_id or @holds(sighting))
    none => every other: Text {
      if @sightings.row(sighting_key(line.listed.item(), other)) is some(sighting) {
        other == report_id or not shortage.could_be_explained_by(sighting)
      }
    }
  }
}
