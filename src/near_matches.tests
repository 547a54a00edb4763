import ./findings { compare }
import ./item { Item }
import ./sketch { sketched }
import ./stored_records { heading_of, hour, upload }

fn shortage_of(mail: Str) -> Shortage {
  missing = compare(sketched(mail), sketched("")).missing[0]
  Shortage.new("missed", heading_of("missed", "rampur", hour(1)), missing)
}

fn label(serial: Int) -> Text { "RBK{serial.zero_pad(10)}" }

test "the limit hides no near match in the largest record of labels in a row" {
  lost = label(each(0, 11, 123, 1_000, 1_234, 1_999))
  others = List.filled_by(2_001, label).filter(number => number != lost)
  mail = others.map(number => "{number}#").join(" ")
  var state = State {}
  upload(edit state, "r0", "rampur", "", mail, seen: hour(1))

  shortage = shortage_of("{lost}#")
  near = near_matches_for(state, shortage, shortage.lines[0])
  expected = sketched(mail).items().filter(item => item.is_near(Item { kind: :bag, number: lost }))
  expect Set.of(near.extras.map(extra => extra.item)) == Set.of(expected)
  expect expected.size >= 27 and not near.may_be_more
}

test "a line shows every near match, or says that there may be more" {
  // For each of AB12's index keys, a near match and a crowd. Only the last crowd is near too.
  (wanted, crowd) =
    each(("CB12", "B12Z"), ("AC12", "A12Z"), ("AB2", "ZAB2"), ("AB1C", "ZAB1"), ("AB12C", "ZAB12"))
  (shortage, delay) = (shortage_of("AB12"), each(1us, 1h, 2h))
  var state = State {}
  upload(edit state, "r0", "rampur", "", wanted, seen: hour(0) + delay)
  for i in 1..=max_near_matches + 5 {
    upload(edit state, "r{i}", "rampur", "", crowd, seen: hour(1))
    near = near_matches_for(state, shortage, shortage.lines[0])
    hidden = state.sightings.all().values().filter(extra => {
      is_near_match(state, shortage, shortage.lines[0], extra) and not near.extras.has(extra)
    })

    expect hidden.is_empty() or near.may_be_more
  }
}
