// Goes from a manifest's slip to its true number, and back.
//
// A slip is a number: one that a manifest miscopied, and that fails its check digit. A link is a
// sighting: one that was found under a true number, and that a supervisor confirmed as the slip.
// A slip may have links to several true numbers, and it then goes with that of the latest.
import ./item { Item, is_slip_on_list }
import ./sighting { Sighting, last_known }
import ./state { State, item_key, sighting_key }

// It's linked to the item, more lately than to any other.
pub spec fn is_slip_for(state: State, slip: Item, item: Item) -> Bool {
  is_slip_on_list(slip, item) and any link: Sighting {
    state.holds(link) and link.item == slip and link.found_as() == item and every report_id: Text {
      if state.sightings.row(sighting_key(slip, report_id)) is some(other) {
        other.found_as().fails_check() or other.found_as() == item or other.rank() < link.rank()
      }
    }
  }
}

// The true number that a slip goes with. A number with no link is its own.
pub fn true_number_of(state: State, item: Item) -> Item {
  claim result == item or is_slip_on_list(item, result)
  claim if state.has_true_keys() and result != item {
    any link: Sighting {
      state.holds(link) and link.item == item and link.found_as() == result
    }
  }

  claim every other: Item {
    if state.has_true_keys() and is_slip_for(state, item, other) { result == other }
  }

  links = links_with(state, item).filter(link => link.item == item)
  last_known(links)?.found_as() else item
}

// The slips that go with a true number, in order.
fn slips_of(state: State, true_number: Item) -> List<Item> {
  claim every slip in result { true_number_of(state, slip) == true_number }
  claim every slip: Item {
    if true_number_of(state, slip) returns meant {
      if state.has_true_keys() and meant == true_number and slip != true_number { result.has(slip) }
    }
  }

  claim every slip: Item {
    if state.has_true_keys() and is_slip_for(state, slip, true_number) { result.has(slip) }
  }

  slips = Set.of(links_with(state, true_number).map(link => link.item)).keys()
  prove every link: Sighting {
    if state.holds(link)
        and is_slip_on_list(link.item, true_number)
        and link.found_as() == true_number {
      slips.has(link.item)
    }
  }

  slips.filter(slip => true_number_of(state, slip) == true_number)
}

// The item's true number, after all the slips that go with that.
pub fn numbers_sharing_location(state: State, item: Item) -> List<Item> {
  true_number = true_number_of(state, item)
  slips_of(state, true_number) + [true_number]
}

// The true numbers of all the slip's links that were seen after a time, and not just of the latest.
pub fn true_numbers_linked_after(state: State, slip: Item, time: Moment) -> List<Item> {
  links_with(state, slip)
    .filter(link => link.item == slip and link.heading.observed_at > time)
    .map(link => link.found_as())
}

// Each true number in the item's links, and each slip in theirs. A change to the item's sightings
// can move any of these, since a slip may just have left one true number for another.
pub fn all_linked_numbers(state: State, item: Item) -> List<Item> {
  var numbers = List<Item>()
  for true_number in Set.of(links_with(state, item).map(link => link.found_as())) {
    numbers.push(true_number)
    numbers.append(links_with(state, true_number).map(link => link.item))
  }

  numbers
}

// The links in which the item's number is the slip or the true one.
fn links_with(state: State, item: Item) -> List<Sighting> {
  claim every link in result { is_slip_on_list(link.item, link.found_as()) }
  claim if state.has_true_keys() {
    every link in result { state.holds(link) }
  }

  claim every link: Sighting {
    if state.holds(link) and is_slip_on_list(link.item, link.found_as()) {
      if item == link.item or item == link.found_as() { result.has(link) }
    }
  }

  state.sightings.all_with_key(it => it.link, item_key(item)).values()
}
