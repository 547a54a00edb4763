import ./mail_return { FiledReturn }
import ./shortage { Shortage }
import ./stored_records { hour, upload }

// Stores a report's shortages, and gives them no returns.
fn store_shortages(edit state: State, id: Str) {
  heading = state.reports.get(id)?.heading else panic("there's no report")
  for at, missing in state.comparison(id).findings.missing {
    shortage = Shortage.new(id, heading, missing)
      .matched_with(line => state.sightings_of(line.listed.item()))
    state.shortages.insert("{id}-{at}", shortage)
  }
}

test "shortages that were stored before there were returns get them, a few at a time" {
  (tikri_missed, owner) = each((1, "r1-1"), (3, "r2-0"))
  var state = State {}
  upload(edit state, "r1", "rampur", "A11 BB( A22 A33 )", "", seen: hour(2))
  upload(edit state, "r2", "tikri", "A22 A44", "", seen: hour(tikri_missed))
  upload(edit state, "r3", "sonpur", "", "A11 BB( A22 ) A44", seen: hour(4))
  for id in ["r1", "r2"] { store_shortages(edit state, id) }

  var changes = 0
  while not is_caught_up(state) {
    catch_up(edit state, max_lines: 2)
    changes += 1
  }

  expect changes == 2
  losses = state.returns.all().values().map(filed => filed.loss)
  expect losses.map(loss => "{loss.item.number} {loss.shortage_id}")
    == ["A11 r1-0", "A22 {owner}", "A44 r2-1", "BB r1-1"]
}

test "returns that were filed under earlier rules get their office and their holder afresh" {
  var state = State {}
  (owed, on_the_way) = each(("r1", "r2"), ("r2", "r1"))
  upload(edit state, owed, "rampur", "A11", "", seen: hour(1))
  upload(edit state, on_the_way, "tikri", "A11", "", seen: hour(2))
  upload(edit state, "r3", "tikri", "", "A11", seen: hour(3))
  for id in ["r1", "r2"] { store_shortages(edit state, id) }

  // An earlier build left it as home, at the office that missed it last.
  item = Item { kind: :article, number: "A11" }
  heading = state.reports.get(on_the_way)?.heading else panic("there's no report")
  loss = Loss { item, shortage_id: "{on_the_way}-0", heading }
  state.leading_losses.put(item_key(item), loss)
  stale = FiledReturn { loss, turned_up_at: hour(3), last_office: "sonpur", status: :home }
  state.returns.put(item_key(item), stale)

  // With a second row, the old ones take two changes to remove.
  state.leading_losses.put(item_key(Item { ..item, number: "A1" }), loss)
  state.catch_up_from = none

  while not is_caught_up(state) { catch_up(edit state, max_lines: 1) }
  filed = state.returns.get(item_key(item)) else panic("it has no return")
  expect filed.loss.heading.office == "rampur"
  expect filed.last_office == "tikri" and filed.status is :held
}
