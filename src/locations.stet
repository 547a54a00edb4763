// Works out where an item was last seen. That isn't stored, so it can't go stale.
//
// There are two ways to the same answer. `last_seen` reads every sighting of the item, and is
// proved to give the latest. `last_seen_by_index` reads one for each of its numbers, so an upload
// can afford it, but the prover doesn't know the order of that index. Tests hold both to the model.
import ./item { Item }
import ./office { Office }
import ./sighting { Sighting, last_known }
import ./slips { is_slip_for, numbers_sharing_location, true_number_of }
import ./state { State, item_at_office, item_key, sighting_key }

pub fn last_seen(state: State, item: Item) -> Sighting? {
  claim if state.is_valid() and result is some(last) {
    state.holds(last)
      and state.vouches_for(last)
      and true_number_of(state, last.item) == true_number_of(state, item)
  }

  // Nobody is sent to where an article has since left, whichever number it was then seen under.
  claim every other: Sighting {
    if state.is_valid()
        and state.holds(other)
        and (other.item == item or is_slip_for(state, other.item, item)) {
      result is some(last) and other.heading.observed_at <= last.heading.observed_at
    }
  }

  numbers = numbers_sharing_location(state, item)
  prove every number: Item {
    if state.has_true_keys() and (number == item or is_slip_for(state, number, item)) {
      numbers.has(number)
    }
  }

  latest_of(numbers, number => last_in_history(state, number))
}

pub proof fn a_slip_and_its_true_number_have_one_location(state: State, slip: Item, item: Item) {
  require state.is_valid() and is_slip_for(state, slip, item)
  claim last_seen(state, slip) == last_seen(state, item)
}

pub fn last_seen_by_index(state: State, item: Item) -> Sighting? {
  latest_of(numbers_sharing_location(state, item), number => last_in_index(state, number))
}

// The latest sighting under any of an article's numbers. One record may have several of them.
fn latest_of(numbers: [Item], last_filed_under: fn(Item) -> Sighting?) -> Sighting? {
  claim every number in numbers {
    if last_filed_under(number) is some(other) {
      result is some(last) and other.heading.observed_at <= last.heading.observed_at
    }
  }

  numbers.filter_map(last_filed_under)
    .max_by(last => (last.rank(), not last.found_as().fails_check()))
}

fn last_in_history(state: State, item: Item) -> Sighting? {
  claim if state.is_valid() and result is some(last) {
    last.item == item and state.holds(last) and state.vouches_for(last)
  }

  // No report has a later sighting of it, whenever that was uploaded.
  claim every report_id: Text {
    if state.sightings.row(sighting_key(item, report_id)) is some(other) {
      result is some(last) and other.heading.observed_at <= last.heading.observed_at
    }
  }

  last_known(state.sightings_of(item))
}

fn last_in_index(state: State, item: Item) -> Sighting? {
  state.sightings.all_by(it => it.rank).under(item_key(item)).reversed().limit(1).values().first()
}

// The office's latest sighting under just this number, found without reading the item's history.
pub fn last_at_office(state: State, item: Item, office: Office) -> Sighting? {
  claim if result is some(last) { last.item == item and last.heading.office == office }
  claim if state.has_true_keys() and result is some(last) { state.holds(last) }

  state.sightings
    .all_by(it => it.at_office)
    .through(item_at_office(item, office))
    .reversed()
    .limit(1)
    .values()
    .first_where(last => last.item == item and last.heading.office == office)
}
