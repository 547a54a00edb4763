// Nested bags and articles. A manifest is a listing, and so is what a postmaster found.
import json { Json }
import ./item { Item, Kind, Number, read_number }

// What a client sends. An unopened bag has no place for contents, so nobody can report any.
pub type Entry = article(Label) | bag(OpenedBag) | unopened_bag(Label)
pub data Label { number: Text }
pub data OpenedBag { number: Text, contents: List<Entry> }
pub Entry is Json { tag = :member("kind") }

// What a client sends to name an item, without saying where it is.
pub data WrittenItem { kind: Kind, number: Text }

// `parent` is the position of the bag that the item is directly inside.
pub data Line { item: Item, parent: Size?, is_opened: Bool }

// Each bag comes before its contents, so one pass can hand an answer down from bag to contents.
pub data Listing { lines: List<Line> }
  where every at in 0..lines.size {
    if lines[at].parent is some(parent) { parent < at and lines[parent].is_opened }
  }

// A village's mail is a few hundred items, two or three bags deep.
pub const max_items = 2_000
pub const max_nesting = 16

pub type ListingError = unreadable(Text) | repeated(Number) | too_many | too_deep

pub spec fn Listing.has_no_repeats(self) -> Bool {
  every later in 0..@lines.size {
    every earlier in 0..later { @lines[earlier].item != @lines[later].item }
  }
}

pub spec fn only_bags_are_opened(lines: [Line]) -> Bool {
  every line in lines { line.item.kind is :bag or not line.is_opened }
}

pub fn Listing.from_entries(entries: [Entry]) -> Listing {
  claim if succeeds { result.has_no_repeats() }
  claim if succeeds { only_bags_are_opened(result.lines) }

  var lines = List<Line>()
  add_lines(edit lines, entries, none, 0)
  Listing.from_lines(lines)
}

fn Listing.from_lines(take lines: List<Line>) -> Listing {
  var items = Set<Item>()
  for line in lines {
    if items.has(line.item) { fail ListingError.repeated(line.item.number) }
    items.add(line.item)
  }

  Listing { lines }
}

fn add_lines(edit lines: List<Line>, entries: [Entry], parent: Size?, depth: Int) {
  claim if only_bags_are_opened(old lines) { only_bags_are_opened(lines) }

  for entry in entries {
    check_room(lines, depth)
    at = lines.size
    lines.push(Line { item: entry.item(), parent, is_opened: entry is :bag(_) })
    if entry is :bag(bag) { add_lines(edit lines, bag.contents, at, depth + 1) }
  }
}

fn check_room(lines: [Line], depth: Int) {
  if depth > max_nesting { fail ListingError.too_deep }
  if lines.size == max_items { fail ListingError.too_many }
}

fn Entry.item(self) -> Item {
  match self {
    :article(label) => read_item(:article, label.number)
    :bag(bag) => read_item(:bag, bag.number)
    :unopened_bag(label) => read_item(:bag, label.number)
  }
}

pub fn WrittenItem.item(self) -> Item { read_item(@kind, @number) }

fn read_item(kind: Kind, written: Str) -> Item {
  number = read_number(written) else fail ListingError.unreadable(written)
  Item { kind, number }
}

// The bag that a line's item is directly inside.
pub fn Listing.bag_of(self, line: Line) -> Item? { @lines[try line.parent].item }

// An item and the label of the bag that it's directly inside, as a report shows them.
pub data Placed is Json { kind: Kind, number: Number, inside: Number? }

pub fn Placed.item(self) -> Item { Item { kind: @kind, number: @number } }

pub fn Listing.placed(self, line: Line) -> Placed {
  claim result.item() == line.item
  claim match line.parent {
    some(parent) => result.inside == @lines[parent].item.number
    none => result.inside is none
  }

  Placed { kind: line.item.kind, number: line.item.number, inside: @bag_of(line)?.number }
}

pub fn Listing.items(self) -> List<Item> { @lines.map(line => line.item) }

// A line that names its bag, so that it can be moved to another listing.
pub data Spot { item: Item, bag: Item?, is_opened: Bool }

pub fn Listing.spots(self) -> List<Spot> {
  @lines.map(line => Spot { item: line.item, bag: @bag_of(line), is_opened: line.is_opened })
}

// Gives the listing that `from_entries` would, if each item were written inside its bag, in this
// order. An item is left out if its bag is left out or unopened.
pub fn Listing.from_spots(spots: [Spot]) -> Listing {
  var lines = List<Line>()
  add_contents(edit lines, spots.group_by(spot => spot.bag), none, 0)
  Listing.from_lines(lines)
}

fn add_contents(edit lines: List<Line>, by_bag: Map<Item?, List<Spot>>, parent: Size?, depth: Int) {
  contents = by_bag.get(parent.map(at => lines[at].item)) else return
  for spot in contents {
    check_room(lines, depth)
    at = lines.size
    lines.push(Line { item: spot.item, parent, is_opened: spot.is_opened })
    if spot.is_opened { add_contents(edit lines, by_bag, at, depth + 1) }
  }
}
