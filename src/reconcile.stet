// The steps that change the records. Each keeps the tables in step with one another.
import error
import server/saved_state { Tx }
import ./access { Supervisor }
import ./findings { Missing }
import ./item { Item, Kind, Number, is_slip_on_list }
import ./mail_return { Note, Reason, Waiver }
import ./near_matches { is_near_match }
import ./office { Office }
import ./report { Comparison, Decision, Report, Verdict, clock_tolerance }
import ./returns
import ./shortage { Shortage, Sought }
import ./sighting { Confirmation, Sighting, sightings_in }
import ./state {
  NoteKey, SightingKey, State, note_key, office_in, report_id_in, sighting_key, waiver_key,
}

pub fn add_report(edit state: State, id: Str, report: Report, take comparison: Comparison) {
  require report.decision is none
  claim if (old state).is_valid() { state.is_valid() }

  // All that was found is stored as seen.
  claim every line in (old comparison).found.lines {
    state.sightings.row(sighting_key(line.item, id))?.heading == report.heading
  }

  // It reads no item's history, since other offices can make that as long as they like.
  claim if (old state).is_valid() { State.sightings_of never called }

  seen = sightings_in(
    id, report.heading, comparison.manifest, comparison.found, comparison.findings.misplaced,
  )
  for sighting in seen {
    invariant every key: SightingKey {
      state.sightings.row(key) == (old state).sightings.row(key)
        or ((old state).sightings.row(key) is none
          and state.sightings.row(key) is some(added)
          and seen.has(added)
          and key == sighting_key(added.item, id))
    }

    state.sightings.insert(sighting_key(sighting.item, id), sighting)
  }

  state.reports.insert(id, report)
  rematch_shortages(edit state, id, comparison.found.items())
  returns.after_changed_sightings(edit state, comparison.found.items())
  state.comparisons.insert(id, comparison)
}

// A decision is final, and repeating it changes nothing.
pub fn decide(
  edit state: State,
  edit tx: Tx,
  id: Str,
  verdict: Verdict,
  supervisor: Supervisor,
) -> Report {
  claim if succeeds and (old state).is_valid() { state.is_valid() }
  claim if succeeds and verdict is :accepted and (old state).reports.row(id)?.decision is none {
    state.comparisons.row(id) is some(record)
      and every missing in record.findings.missing { has_shortage(state, id, missing) }
  }

  var report = error.found(state.reports.get(id))
  if report.decision is some(earlier) {
    if earlier.verdict != verdict { fail error.conflict(code: "already_{earlier.verdict}") }
    return report
  }

  report.decision = Decision { verdict, signature: supervisor.signature }
  state.reports.put(id, report)
  match verdict {
    :accepted => open_shortages(edit state, edit tx, id, report)
    :rejected => withdraw_sightings(edit state, id)
  }

  report
}

// What's missing may have turned up already, and then the shortage starts out closed.
fn open_shortages(edit state: State, edit tx: Tx, report_id: Str, report: Report) {
  // Each entry of `missing` gets a shortage, and only one.
  claim state.comparisons.row(report_id) is some(record)
    and state.shortages.size() == (old state).shortages.size() + record.findings.missing.size
    and every missing in record.findings.missing { has_shortage(state, report_id, missing) }

  entries = state.comparison(report_id).findings.missing
  for done, missing in entries {
    invariant state.shortages.size() == (old state).shortages.size() + done
    invariant every at in 0..done { has_shortage(state, report_id, entries[at]) }

    shortage = matched(state, Shortage.new(report_id, report.heading, missing))
    id = tx.new_id()
    state.shortages.insert(id, shortage)
    returns.after_new_shortage(edit state, id)
  }
}

spec fn has_shortage(state: State, report_id: Str, missing: Missing) -> Bool {
  any id: Text {
    state.shortages.row(id) is some(shortage)
      and shortage.report_id == report_id
      and shortage.is_of(missing)
  }
}

fn withdraw_sightings(edit state: State, report_id: Str) {
  claim if (old state).has_true_keys() {
    every key: SightingKey {
      was = (old state).sightings.row(key)
      if was?.report_id == report_id {
        state.sightings.row(key) is none
      } else {
        state.sightings.row(key) == was
      }
    }
  }

  claim if (old state).has_true_keys() and (old state).is_all_matched() { state.is_all_matched() }

  items = state.sightings.all_with_key(it => it.report, report_id).values().map(seen => seen.item)
  prove every key: SightingKey {
    if state.sightings.row(key) is some(seen) and seen.report_id == report_id {
      items.has(seen.item)
    }
  }

  for done, item in items {
    invariant every at in 0..done {
      state.sightings.row(sighting_key(items[at], report_id)) is none
    }

    invariant every key: SightingKey {
      state.sightings.row(key) == (old state).sightings.row(key)
        or (report_id_in(key) == report_id and state.sightings.row(key) is none)
    }

    state.sightings.remove(sighting_key(item, report_id))
  }

  rematch_shortages(edit state, report_id, items)
  returns.after_changed_sightings(edit state, items)
}

// Says that an extra in `report` is a missing item.
pub data NearMatch {
  kind: Kind,
  listed_as: Number,
  found_as: Number,
  report: Text,
  reopen: Bool,  // Confirm it even if something that had turned up goes missing again.
}

// Files the extra's sighting under the listed number. Repeating it changes nothing.
pub fn confirm(edit state: State, shortage: Shortage, near: NearMatch, supervisor: Supervisor) {
  claim if succeeds and (old state).is_valid() { state.is_valid() }

  // It confirms the match that it names, and no other.
  spec listed_key = sighting_key(Item { kind: near.kind, number: near.listed_as }, near.report)
  spec found_key = sighting_key(Item { kind: near.kind, number: near.found_as }, near.report)
  claim if succeeds and (old state).is_valid() {
    state.sightings.row(listed_key)?.basis is some(:confirmed(made))
      and made.found_as == near.found_as
  }

  claim every other: SightingKey {
    state.sightings.row(other) == (old state).sightings.row(other)
      or other == listed_key
      or other == found_key
  }

  // Nothing that had turned up goes missing again, unless the supervisor says that it may.
  claim if (old state).is_valid() and not near.reopen { keeps_what_turned_up(old state, state) }
  claim if fails { identical(state, old state) }

  item = Item { kind: near.kind, number: near.listed_as }
  line = error.check_field(
    "listed_as",
    shortage.lines.first_where(sought => sought.listed.item() == item),
    "isn't in this shortage",
  )
  key = sighting_key(item, near.report)
  if state.sightings.get(key)?.basis is some(:confirmed(earlier))
      and earlier.found_as == near.found_as {
    return
  }

  extra_key = sighting_key(Item { kind: near.kind, number: near.found_as }, near.report)
  extra = match state.sightings.get(extra_key) {
    some(seen) if is_near_match(state, shortage, line, seen) => seen
    else => fail error.conflict(code: "no_such_near_match")
  }

  corrected = Sighting { ..extra, is_listed_after_all: state.is_on_manifest(item, near.report) }
  left_behind: Sighting? = if is_slip_on_list(item, extra.item) {
    Sighting { ..corrected, basis: :miscopied_on_list }
  } else {
    none
  }

  if not near.reopen and shortage_relying_on(state, extra, left_behind) is some(id) {
    fail would_reopen(id)
  }

  confirmation = Confirmation { found_as: near.found_as, signature: supervisor.signature }
  state.sightings.insert(key, Sighting { ..corrected, item, basis: :confirmed(confirmation) })
  match left_behind {
    some(sighting) => state.sightings.put(extra_key, sighting)
    none => state.sightings.remove(extra_key)
  }

  rematch_shortages(edit state, near.report, [item, extra.item])
  returns.after_changed_sightings(edit state, [item, extra.item])
}

// The id of a shortage with a line that would go missing again, if the extra were replaced.
fn shortage_relying_on(state: State, extra: Sighting, replacement: Sighting?) -> Text? {
  claim if state.has_true_keys() and result is none {
    every id: Text {
      if state.shortages.row(id) is some(shortage) {
        not relies_on(state, shortage, extra, replacement)
      }
    }
  }

  claim if state.has_true_keys() and result is some(id) {
    state.shortages.row(id) is some(shortage) and relies_on(state, shortage, extra, replacement)
  }

  ids = state.shortages_of([extra.item])
    .filter(id => state.read_shortage(id, shortage => shortage.has_turned_up_by(extra)))
  prove every id: Text {
    if state.shortages.row(id) is some(shortage) and shortage.has_turned_up_by(extra) {
      ids.has(id)
    }
  }

  if ids.is_empty() { return none }  // This saves reading the item's history.

  var remaining = state.sightings_of(extra.item).filter(seen => seen.report_id != extra.report_id)
  if replacement is some(sighting) { remaining.push(sighting) }
  ids.first_where(id => {
    state.read_shortage(
      id,
      shortage => not remaining.any(seen => shortage.could_be_explained_by(seen)),
    )
  })
}

// A line turned up by the extra, and neither its replacement nor another report would do instead.
spec fn relies_on(
  state: State,
  shortage: Shortage,
  extra: Sighting,
  replacement: Sighting?,
) -> Bool {
  shortage.lines.any(line => line.turned_up == extra)
    and not (replacement is some(kept) and shortage.could_be_explained_by(kept))
    and every report_id: Text {
      if state.sightings.row(sighting_key(extra.item, report_id)) is some(other) {
        report_id == extra.report_id or not shortage.could_be_explained_by(other)
      }
    }
}

fn would_reopen(shortage_id: Str) -> error.Error {
  // The server made the id, so it's safe in a message.
  message = error.any_text("Something in shortage {shortage_id} would go missing again.")
  error.conflict(message, code: "would_reopen")
}

spec fn keeps_what_turned_up(before: State, after: State) -> Bool {
  every id: Text {
    if before.shortages.row(id) is some(was) {
      after.shortages.row(id) is some(now)
        and now.is_same_loss(was)
        and every at, line in was.lines {
          line.turned_up is none or now.lines[at].turned_up is not none
        }
    }
  }
}

// Notes that the office has sent all of these items on, or refuses and notes none of them.
pub fn note_sent(edit state: State, office: Office, items: Set<Item>, note: Note, now: Moment) {
  claim has_same_records(old state, state)
  claim if fails { identical(state, old state) }
  claim every key: NoteKey {
    was = (old state).notes.row(key)
    state.notes.row(key) == was or (was is none and office_in(key) == office)
  }

  held = items.map(item => match returns.return_of(state, item) {
    some(due) if due.is_held_at(office) => due
    else => fail not_held_here(item)
  })

  error.check(note.sent_at <= now + clock_tolerance, "sent_at is in the future")
  error.check(
    held.all(due => due.last_seen.heading.observed_at <= note.sent_at),
    "sent_at is before an item was last seen",
  )
  for due in held {
    if due.progress is :sent(_) { continue }
    state.notes.insert(note_key(due.loss.item, office, note.sent_at), note)
    returns.after_note_or_waiver(edit state, due)
  }
}

// It's the same whether or not the item has a return, since that may be another office's business.
fn not_held_here(item: Item) -> error.Error {
  refusal = error.conflict("isn't waiting at your office to go back", code: "not_held_here")
  error.with_field(refusal, "items.{item.number}")
}

// Says that the item needn't go back. If it's already waived, the first waiver stays.
pub fn waive(edit state: State, item: Item, reason: Reason, supervisor: Supervisor) {
  claim has_same_records(old state, state)
  claim if fails { identical(state, old state) }

  due = match returns.return_of(state, item) {
    some(found) if found.progress is not :home => found
    else => fail error.conflict(code: "nothing_to_waive")
  }

  if due.progress is :waived(_) { return }
  waiver = Waiver { item, reason, signature: supervisor.signature, last_seen: due.last_seen }
  state.waivers.put(waiver_key(due.loss), waiver)
  returns.after_note_or_waiver(edit state, due)
}

// No location has changed, nor what has turned up, nor whether a shortage is open.
spec fn has_same_records(before: State, after: State) -> Bool {
  identical(after.sightings, before.sightings) and identical(after.shortages, before.shortages)
}

// Call this after adding or removing a report's sightings of these items.
fn rematch_shortages(edit state: State, report_id: Str, items: [Item]) {
  claim has_same_losses(old state, state)
  claim if (old state).has_true_shortages() { state.has_true_shortages() }
  claim if state.has_true_keys() and (old state).is_matched_except(report_id, items) {
    state.is_all_matched()
  }

  claim if state.has_true_keys()
      and (old state).is_matched_except(report_id, items)
      and has_lost_no_sighting(old state) {
    State.sightings_of never called
  }

  ids = state.shortages_of(items)
  for done, id in ids {
    invariant if state.has_true_keys() and (old state).is_matched_except(report_id, items) {
      every other: Text {
        if state.shortages.row(other) is some(shortage) {
          (old state).shortages.row(other) == shortage
            or every line in shortage.lines { state.is_matched(shortage, line) }
        }
      }
    }

    invariant if state.has_true_keys() and (old state).is_matched_except(report_id, items) {
      every other: Text {
        if state.shortages.row(other) is some(shortage) and not ids[done..].has(other) {
          every line in shortage.lines { state.is_matched(shortage, line) }
        }
      }
    }

    shortage = state.shortages.get(id) else panic("the index only has stored shortages")
    updated = rematched(state, shortage, report_id)
    if updated != shortage { state.shortages.put(id, updated) }
  }
}

spec fn has_lost_no_sighting(state: State) -> Bool {
  every id: Text {
    if state.shortages.row(id) is some(shortage) {
      every line in shortage.lines { still_has_sighting(state, line) }
    }
  }
}

spec fn still_has_sighting(state: State, line: Sought) -> Bool {
  if line.turned_up is some(sighting) { state.holds(sighting) } else { true }
}

spec fn has_same_losses(before: State, after: State) -> Bool {
  every id: Text {
    match before.shortages.row(id) {
      some(was) => after.shortages.row(id) is some(now) and now.is_same_loss(was)
      none => after.shortages.row(id) is none
    }
  }
}

fn matched(state: State, shortage: Shortage) -> Shortage {
  claim result.is_same_loss(shortage)
  claim every missing: Missing { result.is_of(missing) == shortage.is_of(missing) }
  claim if state.has_true_keys() {
    every line in result.lines { state.is_matched(result, line) }
  }

  shortage.matched_with(line => state.sightings_of(line.listed.item()))
}

// Like `matched`, for when only one report's sightings have changed.
fn rematched(state: State, shortage: Shortage, report_id: Str) -> Shortage {
  claim result.is_same_loss(shortage)
  claim every missing: Missing { result.is_of(missing) == shortage.is_of(missing) }
  claim if state.has_true_keys()
      and shortage.lines.all(line => state.is_matched_apart_from(report_id, shortage, line)) {
    every line in result.lines { state.is_matched(result, line) }
  }

  claim if shortage.lines.all(line => still_has_sighting(state, line)) {
    State.sightings_of never called
  }

  shortage.matched_with(line => candidates(state, line, report_id))
}

// An item's history may be long, so it's only read if the line has lost the sighting that it had.
fn candidates(state: State, line: Sought, report_id: Str) -> List<Sighting> {
  changed = state.sightings.get(sighting_key(line.listed.item(), report_id))
  match (line.turned_up, changed) {
    (some(had), _) if had.report_id == report_id and changed != had =>
      state.sightings_of(line.listed.item())
    (some(had), some(added)) => [had, added]
    (some(only), none) | (none, some(only)) => [only]
    (none, none) => []
  }
}
