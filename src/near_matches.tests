import ./findings { compare }
import ./item { Item }
import ./reconcile
import ./report { Comparison, Heading, Report, Signature }
import ./sketch { sketched }

fn label(serial: Int) -> Text { "RBK{serial.zero_pad(10)}" }

test "the limit hides no near match in the largest record of labels in a row" {
  (start, end) = (Moment.epoch(), Moment.epoch() + 1h)
  heading = Heading { office: "rampur", reference: "1", dispatched_at: start, observed_at: end }
  lost = label(each(0, 11, 123, 1_000, 1_234, 1_999))
  others = List.filled_by(2_001, label).filter(number => number != lost)
  found = sketched(others.map(number => "{number}#").join(" "))
  report = Report { heading, uploaded: Signature { by: "asha", at: end } }
  comparison = Comparison { manifest: sketched(""), found, findings: compare(sketched(""), found) }
  var state = State {}
  reconcile.add_report(edit state, "r2", report, comparison)

  shortage = Shortage.new("r1", heading, compare(sketched("{lost}#"), sketched("")).missing[0])
  near = near_matches_for(state, shortage, shortage.lines[0])
  expected = found.items().filter(item => item.is_near(Item { kind: :bag, number: lost }))
  expect Set.of(near.extras.map(extra => extra.item)) == Set.of(expected)
  expect expected.size >= 27 and not near.may_be_more
}
