import ./findings { compare }
import ./reconcile
import ./report { Comparison, Heading, Report, Signature }
import ./shortage { Shortage }
import ./sketch { sketched }

fn hour(count: Int) -> Moment { Moment.epoch() + 1h * count }

fn upload(edit state: State, id: Str, office: Str, seen: Int, manifest: Str, found: Str) {
  heading = Heading { office, reference: id, dispatched_at: hour(0), observed_at: hour(seen) }
  report = Report { heading, uploaded: Signature { by: "someone", at: hour(9) } }
  findings = compare(sketched(manifest), sketched(found))
  comparison = Comparison { manifest: sketched(manifest), found: sketched(found), findings }
  reconcile.add_report(edit state, id, report, comparison)
}

test "shortages that were stored before there were returns get them, a few at a time" {
  (tikri_missed, owner) = each((1, "r1-1"), (3, "r2-0"))
  var state = State {}
  upload(edit state, "r1", "rampur", 2, "A11 BB( A22 A33 )", "")
  upload(edit state, "r2", "tikri", tikri_missed, "A22 A44", "")
  upload(edit state, "r3", "sonpur", 4, "", "A11 BB( A22 ) A44")
  for id in ["r1", "r2"] {
    heading = state.reports.get(id)?.heading else panic("there's no report")
    for at, missing in state.comparison(id).findings.missing {
      shortage = Shortage.new(id, heading, missing)
        .matched_with(line => state.sightings_of(line.listed.item()))
      state.shortages.insert("{id}-{at}", shortage)
    }
  }

  var changes = 0
  while state.unfollowed_from is not none {
    catch_up(edit state, max_lines: 2)
    changes += 1
  }

  expect changes == 2
  losses = state.returns.all().values().map(filed => filed.loss)
  expect losses.map(loss => "{loss.item.number} {loss.shortage_id}")
    == ["A11 r1-0", "A22 {owner}", "A44 r2-1", "BB r1-1"]
}
