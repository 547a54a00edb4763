import ./findings { compare }
import ./item { Item }
import ./reconcile
import ./report { Comparison, Heading, Report, Signature }
import ./sketch { sketched }

fn heading_after(delay: Duration, reference: Str) -> Heading {
  start = Moment.epoch()
  Heading { office: "rampur", reference, dispatched_at: start, observed_at: start + delay }
}

fn find(edit state: State, mail: Str, delay: Duration) {
  (id, found) = ("r{state.reports.size()}", sketched(mail))
  heading = heading_after(delay, id)
  report = Report { heading, uploaded: Signature { by: "asha", at: heading.observed_at } }
  comparison = Comparison { manifest: sketched(""), found, findings: compare(sketched(""), found) }
  reconcile.add_report(edit state, id, report, comparison)
}

fn shortage_of(mail: Str) -> Shortage {
  Shortage.new(
    "short",
    heading_after(1h, "short"),
    compare(sketched(mail), sketched("")).missing[0],
  )
}

fn label(serial: Int) -> Text { "RBK{serial.zero_pad(10)}" }

test "the limit hides no near match in the largest record of labels in a row" {
  lost = label(each(0, 11, 123, 1_000, 1_234, 1_999))
  others = List.filled_by(2_001, label).filter(number => number != lost)
  mail = others.map(number => "{number}#").join(" ")
  var state = State {}
  find(edit state, mail, 1h)

  shortage = shortage_of("{lost}#")
  near = near_matches_for(state, shortage, shortage.lines[0])
  expected = sketched(mail).items().filter(item => item.is_near(Item { kind: :bag, number: lost }))
  expect Set.of(near.extras.map(extra => extra.item)) == Set.of(expected)
  expect expected.size >= 27 and not near.may_be_more
}

test "a line shows every near match, or says that there may be more" {
  // For each of AB12's index keys, a near match and a crowd. Only the last crowd is near too.
  (wanted, crowd) =
    each(("CB12", "B12Z"), ("AC12", "A12Z"), ("AB2", "ZAB2"), ("AB1C", "ZAB1"), ("AB12C", "ZAB12"))
  (shortage, delay) = (shortage_of("AB12"), each(1us, 1h, 2h))
  var state = State {}
  find(edit state, wanted, delay)
  for _ in 0..max_near_matches + 5 {
    find(edit state, crowd, 1h)
    near = near_matches_for(state, shortage, shortage.lines[0])
    hidden = state.sightings.all().values().filter(extra => {
      is_near_match(state, shortage, shortage.lines[0], extra) and not near.extras.has(extra)
    })

    expect hidden.is_empty() or near.may_be_more
  }
}
