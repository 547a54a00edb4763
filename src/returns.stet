// Works out the returns from the records. Uploads call this, so it never reads an item's history.
//
// Returns are also stored, so that they can be listed. A change that adds a shortage, changes
// sightings, or adds a note or a waiver has to call the `after_` function for that.
import ./item { Item }
import ./locations
import ./mail_return { Candidate, Loss, Note, Progress, Return, Waiver }
import ./report { Heading }
import ./sighting { Sighting }
import ./slips
import ./state { State, item_at_office, item_key, note_key, sighting_key, waiver_key }

pub fn return_of(state: State, item: Item) -> Return? {
  filed = try state.returns.get(item_key(item))
  return_for(state, filed.loss, filed.turned_up_at)
}

pub fn return_for(state: State, loss: Loss, turned_up_at: Moment) -> Return {
  claim result.loss == loss and result.turned_up_at == turned_up_at

  // Nothing is home until the office that missed it has found it.
  claim if state.is_valid() and result.progress is :home {
    any seen: Sighting {
      state.holds(seen)
        and state.vouches_for(seen)
        and seen.heading.office == loss.heading.office
        and seen.heading.observed_at >= turned_up_at
        and (seen.item == loss.item or is_confirmed_slip(state, loss.item, seen.item))
    }
  }

  last_seen =
    locations.last_seen_by_index(state, loss.item) else panic("what has turned up has been seen")
  progress: Progress = if is_home(state, loss, turned_up_at) {
    :home
  } else if standing_waiver(state, loss) is some(waiver) {
    :waived(waiver)
  } else if first_note_since(state, loss.item, last_seen.heading) is some(note) {
    :sent(note)
  } else {
    :held
  }

  Return { loss, turned_up_at, last_seen, progress }
}

spec fn is_confirmed_slip(state: State, listed: Item, found: Item) -> Bool {
  listed.fails_check() and not found.fails_check() and any link: Sighting {
    state.holds(link) and link.item == listed and link.found_as() == found
  }
}

fn is_home(state: State, loss: Loss, turned_up_at: Moment) -> Bool {
  // A link from before the dispatch may be of another article that was miscopied the same way.
  true_numbers = slips.true_numbers_linked_after(state, loss.item, loss.heading.dispatched_at)
  ([loss.item] + true_numbers).any(item => {
    locations.last_at_office(state, item, loss.heading.office) is some(seen)
      and seen.heading.observed_at >= turned_up_at
  })
}

// Once a sighting is confirmed as another number, another of its record's may take its key.
fn standing_waiver(state: State, loss: Loss) -> Waiver? {
  waiver = try state.waivers.get(waiver_key(loss))
  seen = try state.sightings.get(sighting_key(waiver.last_seen.item, waiver.last_seen.report_id))
  if seen.found_as() == waiver.last_seen.found_as() { waiver } else { none }
}

fn first_note_since(state: State, item: Item, seen: Heading) -> Note? {
  state.notes.all()
    .under(item_at_office(item, seen.office))
    .from(note_key(item, seen.office, seen.observed_at))
    .limit(1)
    .values()
    .first()
}

// Call this once for each new shortage, in any order. It takes the items for which it ranks first.
pub fn after_new_shortage(edit state: State, id: Str) {
  items = state.read_shortage(id, shortage => shortage.lines.map(line => line.listed.item()))
  choose_leading_losses(edit state, [id], Set.of(items))
}

// Call this when these items' sightings have changed, once the shortages are up to date with that.
pub fn after_changed_sightings(edit state: State, items: [Item]) {
  var changed = Set.of(items)
  for item in items {
    changed.extend(slips.all_linked_numbers(state, item))
    waivers = state.waivers.all_with_key(it => it.seen_as, item_key(item)).values()
    changed.extend(waivers.map(waiver => waiver.item))
  }

  // A line's rank depends on where it turned up, so all of an item's lines are compared afresh.
  for item in changed { state.leading_losses.remove(item_key(item)) }
  choose_leading_losses(edit state, state.shortages_of(changed.keys()), changed)
}

// Call this once a note or a waiver is stored. Those can only change that return's status.
pub fn after_note_or_waiver(edit state: State, due: Return) {
  store_return(edit state, due.loss, due.turned_up_at)
}

// Compares each item's lines in these shortages with its leading loss, and gives its return to the
// first in rank.
fn choose_leading_losses(edit state: State, shortage_ids: [Text], items: Set<Item>) {
  var best = Map<Item, Candidate>()
  for id in shortage_ids {
    candidates = state.read_shortage(id, shortage => shortage.return_candidates(id, items))
    for candidate in take candidates {
      if best.get(candidate.loss.item) is some(rival) and rival.loss.outranks(candidate.loss) {
        continue
      }

      best[candidate.loss.item] = candidate
    }
  }

  for item, Candidate { loss, due_since } in best {
    key = item_key(item)
    if state.leading_losses.get(key) is some(rival) and rival.outranks(loss) { continue }
    state.leading_losses.put(key, loss)
    match due_since {
      some(turned_up_at) => store_return(edit state, loss, turned_up_at)
      none => state.returns.remove(key)
    }
  }
}

fn store_return(edit state: State, loss: Loss, turned_up_at: Moment) {
  (key, filed) = (item_key(loss.item), return_for(state, loss, turned_up_at).filed())
  if state.returns.get(key) != filed { state.returns.put(key, filed) }
}

// Raise this when the same records would give other returns, so that stored ones are worked out
// afresh.
const version = 1

pub fn is_caught_up(state: State) -> Bool {
  state.returns_version == version and state.catch_up_from is none
}

// Works out the returns of the next shortages that were stored under other rules for returns, or
// before there were any, until it has done about `max_lines` of their lines.
pub fn catch_up(edit state: State, max_lines: Int) {
  if state.returns_version != version {
    // A loss that led under the old rules could go on outranking the right one, so those all go
    // first. The returns can stay, since each is replaced or removed as its item gets a new leader.
    _ = state.leading_losses.remove_range(:all, limit: max_lines)
    if state.leading_losses.size() > 0 { return }
    state.returns_version = version
    state.catch_up_from = ""
  }

  var lines = 0
  while lines < max_lines and state.catch_up_from is some(from) {
    next = state.shortages.all().from(from).limit(2).keys()
    if next.first() is some(id) {
      after_new_shortage(edit state, id)
      lines += state.read_shortage(id, shortage => shortage.lines.size)
    }

    state.catch_up_from = next.get(1)
  }
}
