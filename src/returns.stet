// Works out the returns from the records. Uploads call this, so it never reads an item's history.
import ./item { Item }
import ./locations
import ./mail_return { Loss, Note, Progress, Return, Waiver }
import ./report { Heading }
import ./sighting { Sighting }
import ./slips
import ./state { State, item_at_office, item_key, note_key, sighting_key, waiver_key }

pub fn return_of(state: State, item: Item) -> Return? {
  filed = try state.returns.get(item_key(item))
  return_for(state, filed.loss, filed.turned_up_at)
}

pub fn return_for(state: State, loss: Loss, turned_up_at: Moment) -> Return {
  claim result.loss == loss and result.turned_up_at == turned_up_at

  // Nothing is home until the office that missed it has found it.
  claim if state.is_valid() and result.progress is :home {
    any seen: Sighting {
      state.holds(seen)
        and state.vouches_for(seen)
        and seen.heading.office == loss.heading.office
        and seen.heading.observed_at >= turned_up_at
        and (seen.item == loss.item or is_confirmed_slip(state, loss.item, seen.item))
    }
  }

  last_seen =
    locations.last_seen_by_index(state, loss.item) else panic("what has turned up has been seen")
  progress: Progress = if is_home(state, loss, turned_up_at) {
    :home
  } else if standing_waiver(state, loss) is some(waiver) {
    :waived(waiver)
  } else if first_note_since(state, loss.item, last_seen.heading) is some(note) {
    :sent(note)
  } else {
    :held
  }

  Return { loss, turned_up_at, last_seen, progress }
}

spec fn is_confirmed_slip(state: State, listed: Item, found: Item) -> Bool {
  listed.fails_check() and not found.fails_check() and any link: Sighting {
    state.holds(link) and link.item == listed and link.found_as() == found
  }
}

fn is_home(state: State, loss: Loss, turned_up_at: Moment) -> Bool {
  // A link from before the dispatch may be of another article that was miscopied the same way.
  true_numbers = slips.true_numbers_linked_after(state, loss.item, loss.heading.dispatched_at)
  ([loss.item] + true_numbers).any(item => {
    locations.last_at_office(state, item, loss.heading.office) is some(seen)
      and seen.heading.observed_at >= turned_up_at
  })
}

// Once a sighting is confirmed as another number, another of its record's may take its key.
fn standing_waiver(state: State, loss: Loss) -> Waiver? {
  waiver = try state.waivers.get(waiver_key(loss))
  seen = try state.sightings.get(sighting_key(waiver.last_seen.item, waiver.last_seen.report_id))
  if seen.found_as() == waiver.last_seen.found_as() { waiver } else { none }
}

fn first_note_since(state: State, item: Item, seen: Heading) -> Note? {
  state.notes.all()
    .under(item_at_office(item, seen.office))
    .from(note_key(item, seen.office, seen.observed_at))
    .limit(1)
    .values()
    .first()
}

// Call this once for each shortage, in any order. It takes over the items for which it ranks first.
pub fn follow_shortage(edit state: State, id: Str) {
  items = state.read_shortage(id, shortage => shortage.lines.map(line => line.listed.item()))
  refile(edit state, [id], Set.of(items))
}

// Raise this when the same records would give other returns, so that stored ones are refiled.
const version = 1

pub fn is_caught_up(state: State) -> Bool {
  state.returns_version == version and state.unfollowed_from is none
}

// Follows the next shortages that were stored under other rules for returns, or before there were
// any, until it has done about `max_lines` of their lines.
pub fn catch_up(edit state: State, max_lines: Int) {
  if state.returns_version != version {
    _ = state.last_losses.remove_range(:all, limit: max_lines)
    if state.last_losses.size() > 0 { return }
    state.returns_version = version
    state.unfollowed_from = ""
  }

  var lines = 0
  while lines < max_lines and state.unfollowed_from is some(from) {
    next = state.shortages.all().from(from).limit(2).keys()
    if next.first() is some(id) {
      follow_shortage(edit state, id)
      lines += state.read_shortage(id, shortage => shortage.lines.size)
    }

    state.unfollowed_from = next.get(1)
  }
}

// Call this once the shortages are up to date with a change to these items' sightings.
pub fn follow_items(edit state: State, items: [Item]) {
  var changed = Set.of(items)
  for item in items {
    changed.extend(slips.all_linked_numbers(state, item))
    waivers = state.waivers.all_with_key(it => it.seen_as, item_key(item)).values()
    changed.extend(waivers.map(waiver => waiver.item))
  }

  // A line's rank depends on where it turned up, so all of an item's lines are compared afresh.
  for item in changed { state.last_losses.remove(item_key(item)) }
  refile(edit state, state.shortages_of(changed.keys()), changed)
}

// Gives each item to the first in rank of its lines in these shortages and in `last_losses`.
fn refile(edit state: State, shortage_ids: [Text], changed: Set<Item>) {
  var best = Map<Item, (Loss, Moment?)>()
  for id in shortage_ids {
    for (loss, since) in take state.read_shortage(id, shortage => shortage.due_back(id, changed)) {
      if best.get(loss.item) is some((rival, _)) and rival.outranks(loss) { continue }
      best[loss.item] = (loss, since)
    }
  }

  for item, (loss, since) in best {
    if state.last_losses.get(item_key(item)) is some(rival) and rival.outranks(loss) { continue }
    state.last_losses.put(item_key(item), loss)
    match since {
      some(turned_up_at) => file(edit state, loss, turned_up_at)
      none => state.returns.remove(item_key(item))
    }
  }
}

// Call this when only the status or the location of a return can have changed.
pub fn file(edit state: State, loss: Loss, turned_up_at: Moment) {
  (key, filed) = (item_key(loss.item), return_for(state, loss, turned_up_at).filed())
  if state.returns.get(key) != filed { state.returns.put(key, filed) }
}
