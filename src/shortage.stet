// A missing article, or a missing bag with its contents, that a supervisor has accepted.
import server/store
import ./findings { Missing }
import ./item { Item, Number }
import ./listing { Placed }
import ./mail_return { Candidate, Loss }
import ./report { Heading }
import ./sighting { Sighting }

pub data Sought { listed: Placed, turned_up: Sighting? = none }

// The first line is the missing item, and the rest are what was inside it.
pub type Shortage {
  pub readonly report_id: Text,
  pub readonly heading: Heading,
  pub readonly lines: List<Sought>,
}
  claim not @lines.is_empty()
  // Nothing has turned up on the strength of another number, or of being seen before it was sent.
  claim every line in @lines {
    if line.turned_up is some(sighting) {
      sighting.item == line.listed.item() and sighting.heading.observed_at > @heading.dispatched_at
    }
  }

pub Shortage is store.Row
pub Shortage is Equal

pub spec fn Shortage.is_of(self, missing: Missing) -> Bool {
  @lines.map(line => line.listed) == [missing.item] + missing.contents
}

// Whether the two differ only in what has turned up.
pub fn Shortage.is_same_loss(self, other: Shortage) -> Bool {
  @report_id == other.report_id
    and @heading == other.heading
    and @lines.size == other.lines.size
    and every at, line in @lines { line.listed == other.lines[at].listed }
}

pub fn Shortage.new(report_id: Str, heading: Heading, missing: Missing) -> Shortage {
  claim result.is_of(missing)
  claim result.heading == heading and result.report_id == report_id

  lines = [Sought { listed: missing.item }] + missing.contents.map(listed => Sought { listed })
  Shortage { report_id, heading, lines }
}

// Whether a sighting, if it's of the right item, shows where that went.
pub fn Shortage.could_be_explained_by(self, sighting: Sighting) -> Bool {
  claim if sighting.heading.observed_at <= @heading.dispatched_at { not result }
  claim if sighting.heading.observed_at > @heading.observed_at { result }

  @is_in_time(sighting, was_expected: () => @was_expected(sighting))
}

// Another office may open its mail first, so an item counts from the dispatch on. But one that was
// expected where it was seen, before it was missed here, may only have been on its way.
// `was_expected` is a function because it may have to search a manifest.
pub fn Shortage.is_in_time(self, sighting: Sighting, was_expected: fn() -> Bool) -> Bool {
  match @timing_of(sighting) {
    :before_dispatch => false
    :in_transit => not was_expected()
    :with_own_record | :after_missed => true
  }
}

// When a sighting was made, as against the record that missed the item.
type Timing = before_dispatch | in_transit | with_own_record | after_missed

fn Shortage.timing_of(self, sighting: Sighting) -> Timing {
  if sighting.heading.observed_at <= @heading.dispatched_at { return :before_dispatch }
  if sighting.heading.observed_at > @heading.observed_at { return :after_missed }
  if sighting.report_id == @report_id { :with_own_record } else { :in_transit }
}

// Whether its finder's list had the item. What this office itself found out of place is an
// exception, and counts as an extra does.
fn Shortage.was_expected(self, sighting: Sighting) -> Bool {
  match sighting.basis {
    :extra => false
    :listed if sighting.is_misplaced => sighting.heading.office != @heading.office
    :listed => true
    :confirmed(_) | :miscopied_on_list => sighting.is_listed_after_all
  }
}

pub fn Shortage.has_turned_up_by(self, sighting: Sighting) -> Bool {
  @lines.any(line => line.turned_up is some(seen) and seen == sighting)
}

// Returns the shortage as these sightings leave it, with each item where it first turned up.
pub fn Shortage.matched_with(self, sightings_for: fn(Sought) -> List<Sighting>) -> Shortage {
  claim result.lines.map(line => line.listed) == @lines.map(line => line.listed)
  claim result.heading == @heading and result.report_id == @report_id
  claim every at, line in @lines {
    result.lines[at].turned_up == @first_explanation(line.listed.item(), sightings_for(line))
  }

  lines = @lines.map(line => {
    Sought { ..line, turned_up: @first_explanation(line.listed.item(), sightings_for(line)) }
  })

  Shortage { report_id: @report_id, heading: @heading, lines }
}

fn Shortage.first_explanation(self, item: Item, sightings: [Sighting]) -> Sighting? {
  claim (result is not none)
    == sightings.any(seen => seen.item == item and @could_be_explained_by(seen))
  claim if result is some(seen) {
    sightings.has(seen) and seen.item == item and @could_be_explained_by(seen)
  }

  sightings
    .filter(seen => seen.item == item and @could_be_explained_by(seen))
    .min_by(seen => seen.rank())
}

pub type ShortageStatus = open | closed

// A bag needn't turn up itself once all that went missing inside it has.
pub fn Shortage.status(self) -> ShortageStatus {
  claim (result is :closed)
    == every at, line in @lines { line.turned_up is not none or @is_bag_with_contents(at) }

  // However the bags are nested, a shortage never closes with nothing seen.
  claim if result is :closed { @lines.any(line => line.turned_up is not none) }

  if @is_closed(@which_have_contents()) { :closed } else { :open }
}

fn Shortage.is_closed(self, has_contents: [Bool]) -> Bool {
  require has_contents.size == @lines.size

  every at, line in @lines { line.turned_up is not none or has_contents[at] }
}

// For each line, whether it's a bag with something missing inside it.
fn Shortage.which_have_contents(self) -> List<Bool> {
  claim result.size == @lines.size
  claim every at in 0..@lines.size { result[at] == @is_bag_with_contents(at) }

  // A bag's contents come after it, so they're all known by the time that it's reached.
  var has_contents = List.filled(@lines.size, false), outer_bags = Set<Number>()
  for at, line in reverse @lines {
    invariant every bag: Number {
      outer_bags.has(bag) == any later in at..@lines.size { @lines[later].listed.inside == bag }
    }

    has_contents[at] = line.listed.kind is :bag and outer_bags.has(line.listed.number)
    if line.listed.inside is some(bag) { outer_bags.add(bag) }
  }

  has_contents
}

spec fn Shortage.is_bag_with_contents(self, at: Int) -> Bool {
  listed = @lines[at].listed
  listed.kind is :bag
    and any later in at + 1..@lines.size { @lines[later].listed.inside == listed.number }
}

// The lines of these items. A bag with missing contents is only due back while the shortage is
// open. Any line can change that, so such bags are always included.
pub fn Shortage.return_candidates(self, id: Str, items: Set<Item>) -> List<Candidate> {
  has_contents = @which_have_contents()
  is_closed = @is_closed(has_contents)
  var candidates = List<Candidate>()
  for at, line in reverse @lines {
    item = line.listed.item()
    if not (has_contents[at] or items.has(item)) { continue }
    is_own_find = line.turned_up?.heading.office == @heading.office
    turned_up_at = line.turned_up?.heading.observed_at
    candidates.push(Candidate {
      loss: Loss { item, shortage_id: id, heading: @heading, is_own_find },
      due_since: if has_contents[at] and is_closed { none } else { turned_up_at },
    })
  }

  candidates
}
