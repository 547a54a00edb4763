// Nested bags and articles. A manifest is a listing, and so is what a postmaster found.
import json { Json }
import ./item { Item, Kind, Number, read_number }

// What a client sends. An unopened bag has no place for contents, so nobody can report any.
pub type Entry = article(Label) | bag(OpenedBag) | unopened_bag(Label)
pub data Label { number: Text }
pub data OpenedBag { number: Text, contents: List<Entry> }
pub Entry is Json { tag = :member("kind") }

// What a client sends to name an item, without saying where it is.
pub data WrittenItem { kind: Kind, number: Text }

// `parent` is the position of the bag that the item is directly inside.
pub data Line { item: Item, parent: Size?, is_opened: Bool }

// Each bag comes before its contents, so one pass can hand an answer down from bag to contents.
pub data Listing { lines: List<Line> }
  where every at in 0..lines.size {
    if lines[at].parent is some(parent) { parent < at and lines[parent].is_opened }
  }

// A village's mail is a few hundred items, two or three bags deep.
pub const max_items = 2_000
pub const max_nesting = 16

pub type ListingError = unreadable(Text) | repeated(Number) | too_many | too_deep

pub spec fn Listing.has_no_repeats(self) -> Bool {
  every later in 0..@lines.size {
    every earlier in 0..later { @lines[earlier].item != @lines[later].item }
  }
}

pub spec fn only_bags_are_opened(lines: [Line]) -> Bool {
  every line in lines { line.item.kind is :bag or not line.is_opened }
}

pub fn Listing.from_entries(entries: [Entry]) -> Listing {
  claim if succeeds { result.has_no_repeats() }
  claim if succeeds { only_bags_are_opened(result.lines) }

  var lines = List<Line>()
  add_lines(edit lines, entries, none, 0)
  Listing.from_lines(lines)
}

fn Listing.from_lines(take lines: List<Line>) -> Listing {
  claim if succeeds { result.lines == old lines and result.has_no_repeats() }

  var items = Set<Item>()
  for line in lines {
    if items.has(line.item) { fail ListingError.repeated(line.item.number) }
    items.add(line.item)
  }

  Listing { lines }
}

fn add_lines(edit lines: List<Line>, entries: [Entry], parent: Size?, depth: Int) {
  claim if only_bags_are_opened(old lines) { only_bags_are_opened(lines) }

  for entry in entries {
    check_room(lines, depth)
    at = lines.size
    lines.push(Line { item: entry.item(), parent, is_opened: entry is :bag(_) })
    if entry is :bag(bag) { add_lines(edit lines, bag.contents, at, depth + 1) }
  }
}

fn check_room(lines: [Line], depth: Int) {
  if depth > max_nesting { fail ListingError.too_deep }
  if lines.size == max_items { fail ListingError.too_many }
}

fn Entry.item(self) -> Item {
  match self {
    :article(label) => read_item(:article, label.number)
    :bag(bag) => read_item(:bag, bag.number)
    :unopened_bag(label) => read_item(:bag, label.number)
  }
}

pub fn WrittenItem.item(self) -> Item { read_item(@kind, @number) }

fn read_item(kind: Kind, written: Str) -> Item {
  number = read_number(written) else fail ListingError.unreadable(written)
  Item { kind, number }
}

// The bag that a line's item is directly inside.
pub fn Listing.bag_of(self, line: Line) -> Item? { @lines[try line.parent].item }

// An item and the label of the bag that it's directly inside, as a report shows them.
pub data Placed is Json { kind: Kind, number: Number, inside: Number? }

pub fn Placed.item(self) -> Item { Item { kind: @kind, number: @number } }

pub fn Listing.placed(self, line: Line) -> Placed {
  claim result.item() == line.item
  claim match line.parent {
    some(parent) => result.inside == @lines[parent].item.number
    none => result.inside is none
  }

  Placed { kind: line.item.kind, number: line.item.number, inside: @bag_of(line)?.number }
}

pub fn Listing.items(self) -> List<Item> { @lines.map(line => line.item) }

// A line that names its bag, so that it can be moved to another listing.
pub data Spot { item: Item, bag: Item?, is_opened: Bool }

fn Spot.line_in(self, parent: Size?) -> Line { Line { item: @item, parent, is_opened: @is_opened } }

pub fn Listing.spots(self) -> List<Spot> {
  claim result.size == @lines.size
  claim every at, line in @lines {
    result[at] == Spot { item: line.item, bag: @bag_of(line), is_opened: line.is_opened }
  }

  @lines.map(line => Spot { item: line.item, bag: @bag_of(line), is_opened: line.is_opened })
}

// The spot is loose, or its bag is here and opened.
pub spec fn Listing.can_hold(self, spot: Spot) -> Bool {
  spot.bag is none or @lines.any(line => line.is_opened and spot.bag == line.item)
}

// Gives the listing that `from_entries` would, if each item were written inside its bag, in this
// order. An item is left out if its bag is left out or unopened.
pub fn Listing.from_spots(spots: [Spot]) -> Listing {
  claim if succeeds { result.has_no_repeats() }
  claim if succeeds {
    every spot in result.spots() { spots.has(spot) and result.can_hold(spot) }
  }

  claim if succeeds {
    every spot in spots {
      if result.can_hold(spot) { result.spots().has(spot) }
    }
  }

  var lines = List<Line>()
  by_bag = spots.group_by(spot => spot.bag)
  prove every spot in spots { by_bag.get(spot.bag) is some(group) and group.has(spot) }

  add_contents(edit lines, by_bag, none, 0)
  listing = Listing.from_lines(lines)
  prove every at in 0..listing.lines.size { spots.has(listing.spots()[at]) }
  prove every spot in spots {
    if spot.bag is none { listing.lines.has(spot.line_in(none)) }
  }

  prove every spot in spots {
    every at, line in listing.lines {
      if line.is_opened and spot.bag == line.item { listing.lines.has(spot.line_in(Size.of(at))) }
    }
  }

  listing
}

type SpotsByBag = Map<Item?, List<Spot>>

fn add_contents(edit lines: List<Line>, by_bag: SpotsByBag, parent: Size?, depth: Int) {
  require if parent is some(at) { at < lines.size }
  claim if succeeds { only_adds_from(by_bag, old lines, lines) }
  claim if succeeds { has_contents(lines, by_bag, parent) }

  contents = by_bag.get(parent.map(at => lines[at].item)) else return
  for done, spot in contents {
    invariant every earlier in contents[..done] { lines.has(earlier.line_in(parent)) }

    check_room(lines, depth)
    at = lines.size
    lines.push(spot.line_in(parent))

    // allow(may-not-terminate): `check_room` limits the depth.
    if spot.is_opened { add_contents(edit lines, by_bag, at, depth + 1) }
  }
}

// Each new line is from its bag's spots, and has all its own contents if it's opened.
spec fn only_adds_from(by_bag: SpotsByBag, before: [Line], after: [Line]) -> Bool {
  before.size <= after.size
    and (every at in 0..before.size { after[at] == before[at] })
    and every at in before.size..after.size {
      line = after[at]
      (if line.parent is some(parent) { parent < at } else { true })
        and spots_in(after, by_bag, line.parent).any(spot => spot.line_in(line.parent) == line)
        and (not line.is_opened or has_contents(after, by_bag, Size.of(at)))
    }
}

spec fn has_contents(lines: [Line], by_bag: SpotsByBag, parent: Size?) -> Bool {
  every spot in spots_in(lines, by_bag, parent) { lines.has(spot.line_in(parent)) }
}

spec fn spots_in(lines: [Line], by_bag: SpotsByBag, parent: Size?) -> [Spot] {
  bag = if parent is some(at) { lines.get(at)?.item } else { none }
  by_bag.get(bag) else []
}
