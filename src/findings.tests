import ./listing { Entry }
import ./sketch { Stroke, drawn, sketched }

fn findings_of(manifest: Str, found: Str) -> Findings {
  compare(sketched(manifest), sketched(found))
}

fn numbers(items: [Placed]) -> Text { items.map(placed => placed.number).join(" ") }

// Leaves out the check digits, so that tests can use short numbers.
fn summary(manifest: Str, found: Str) -> Text {
  Findings { missing, misplaced, extras, likely_copying_errors, unchecked, .. } =
    findings_of(manifest, found)
  parts = missing.map(lost => "missing {lost.item.number} [{numbers(lost.contents)}]")
    + misplaced.map(
      moved => "{moved.number} in {moved.found_in else "none"} not {moved.listed_in else "none"}"
    )
    + extras.map(extra => "extra {extra.number}")
    + likely_copying_errors.map(pair => "{pair.listed_as} may be {pair.found_as}")
    + unchecked.map(placed => "unchecked {placed.number}")
  parts.join(", ")
}

test "mail that matches its list has no findings, in whatever order it's counted" {
  expect summary("BB( A11 CC( A22 A33 ) )", "BB( CC( A33 A22 ) A11 )") == ""
}

test "a missing bag is reported once, with its contents beneath it" {
  manifest = "BB( A11 CC( A22 DD( A33 ) ) )"
  expect summary(manifest, "BB( A11 )") == "missing CC [A22 DD A33]"
  expect findings_of(manifest, "BB( A11 )").missing[0].contents[2].inside == "DD"
}

test "an article from a missing bag that turns up in another is only misplaced" {
  expect summary("BB( CC( A11 A22 ) )", "BB( A11 )") == "missing CC [A22], A11 in BB not CC"
}

test "a misplaced bag's contents aren't misplaced" {
  expect summary("BB( CC( A11 ) )", "BB( ) CC( A11 )") == "CC in none not BB"
}

test "an unopened bag's contents are unchecked" {
  expect summary("BB( CC( A11 ) )", "BB( CC# A12 )") == "extra A12, unchecked A11"
}

test "everything in a bag that wasn't listed is an extra, unless it's listed elsewhere" {
  expect summary("A11", "BB( A11 A22 )") == "A11 in BB not none, extra BB, extra A22"
}

test "a likely copying error leaves the article missing" {
  expect summary("A11", "A12 A21 A22")
    == "missing A11 [], extra A12, extra A21, extra A22, A11 may be A12, A11 may be A21"
}

test "an article that's on the list isn't a copying error for another" {
  expect summary("A11 A12", "A12") == "missing A11 []"
}

test "a miscopied bag label doesn't misplace the bag's contents" {
  expect summary("BB1( A11 )", "BB7( A11 )") == "missing BB1 [], extra BB7, BB1 may be BB7"
}

const article_x = "EE200000010IN"
const article_y = "EE300000026IN"

test "two bags that were emptied into a third leave their contents misplaced" {
  expect summary("BB1( {article_x} ) BB2( {article_y} )", "BB3( {article_x} {article_y} )")
    == "missing BB1 [], missing BB2 [], {article_x} in BB3 not BB1, {article_y} in BB3 not BB2, "
      + "extra BB3, BB1 may be BB3, BB2 may be BB3"
}

test "a bag that was split between two others leaves its contents misplaced" {
  expect summary("CB1( {article_x} {article_y} )", "CB2( {article_x} ) CB3( {article_y} )")
    == "missing CB1 [], {article_x} in CB2 not CB1, {article_y} in CB3 not CB1, "
      + "extra CB2, extra CB3, CB1 may be CB2, CB1 may be CB3"
}

test "a second near label misplaces nothing, if none of its contents is in the found bag" {
  expect summary("BB1( {article_x} ) BB2( {article_y} )", "BB3( {article_x} )")
    == "missing BB1 [], missing BB2 [{article_y}], extra BB3, BB1 may be BB3, BB2 may be BB3"
}

test "a failed check digit is reported once, whichever side has it" {
  findings = findings_of("EE123456785IN EE000000001IN EE000000002IN", "EE000000002IN EE000000003IN")
  expect findings.failed_check_digits == ["EE000000001IN", "EE000000002IN", "EE000000003IN"]
}

// A plain model, which walks the nested entries as a postmaster would.

fn number_of(entry: Entry) -> Text {
  match entry {
    :article(label) | :unopened_bag(label) => label.number
    :bag(bag) => bag.number
  }
}

fn contents_of(entry: Entry) -> List<Entry> {
  if entry is :bag(bag) { bag.contents } else { [] }
}

data Spot { inside: Text, is_unopened: Bool }

fn spots(entries: [Entry], inside: Str = "none") -> List<(Text, Spot)> {
  entries.flat_map(entry => {
    spot = Spot { inside, is_unopened: entry is :unopened_bag(_) }
    [(number_of(entry), spot)] + spots(contents_of(entry), number_of(entry))
  })
}

// What went wherever its bag did: all of it, but for what was found and what's inside that.
fn still_inside(entries: [Entry], found: Map<Text, Spot>) -> List<Text> {
  entries
    .filter(entry => not found.has(number_of(entry)))
    .flat_map(entry => [number_of(entry)] + still_inside(contents_of(entry), found))
}

fn flattened(entries: [Entry]) -> List<Entry> {
  entries.flat_map(entry => [entry] + flattened(contents_of(entry)))
}

// The model's labels are a B and two digits, and none is another with its digits swapped.
fn are_near_labels(a: Str, b: Str) -> Bool {
  a[0] == 'B' and b[0] == 'B' and (a[1] == b[1]) != (a[2] == b[2])
}

fn model_summary(manifest: [Entry], received: [Entry]) -> Text {
  (listed, found) = (Map.of_pairs(spots(manifest)), Map.of_pairs(spots(received)))
  var parts = List<Text>(), unchecked = List<Text>(), reported = List<Text>()
  for entry in flattened(manifest) {
    (number, inside) = (number_of(entry), still_inside(contents_of(entry), found))
    if found.get(number) is some(spot) {
      if spot.is_unopened { unchecked.extend(inside) }
    } else if not unchecked.has(number) and not reported.has(number) {
      parts.push("missing {number} [{inside.join(" ")}]")
      reported.extend(inside)
    }
  }

  extras = found.keys().filter(number => not listed.has(number))
  pairs = listed.keys()
    .filter(number => not found.has(number) and not unchecked.has(number))
    .flat_map(
      lost => extras.filter(extra => are_near_labels(lost, extra)).map(extra => (lost, extra))
    )
  linked = pairs.filter(pair => {
    listed.any((number, spot) => spot.inside == pair.0 and found.get(number)?.inside == pair.1)
  })

  for number, expected in listed {
    spot = found.get(number) else continue
    links_of_either = linked.filter(pair => pair.0 == expected.inside or pair.1 == spot.inside)
    if spot.inside != expected.inside and links_of_either != [(expected.inside, spot.inside)] {
      parts.push("{number} in {spot.inside} not {expected.inside}")
    }
  }

  parts.extend(extras.map(number => "extra {number}"))
  parts.extend(pairs.map(pair => "{pair.0} may be {pair.1}"))
  parts.extend(
    listed.keys().filter(number => unchecked.has(number)).map(number => "unchecked {number}")
  )
  parts.join(", ")
}

test "the findings agree with a plain model" (listed: List<Stroke>, received: List<Stroke>) {
  (manifest, found) = (drawn(listed), drawn(received))
  expect summary(manifest, found) == model_summary(sketch.entries(manifest), sketch.entries(found))
}

// Each way of sharing two articles and a bag among some places.
fn sharings(places: Size) -> List<List<Text>> {
  List.filled_by(places.pow(3), choice => {
    var shares = List.filled(places, Text())
    for at, item in ["A00", "A11", "B99#"] {
      shares[choice / places.pow(at) % places].add("{item} ")
    }

    shares
  })
}

// B12 is near all three listed labels, and B13 is near B10 and B11. B11 arrives unless it's empty.
test "the findings agree with the model, however mail moves between bags with near labels" {
  for listed in sharings(4) {
    for seen in sharings(5) {  // The last share is lost.
      manifest = "{listed[0]} B10( {listed[1]} B22( {listed[2]} ) ) B11( {listed[3]} )"
      var found = "{seen[0]} B12( {seen[1]} B13( {seen[2]} ) )"
      if not seen[3].is_empty() { found.add(" B11( {seen[3]} )") }
      expect summary(manifest, found)
        == model_summary(sketch.entries(manifest), sketch.entries(found))
    }
  }
}
