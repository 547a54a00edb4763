import ./sketch { sketched }

test "each line knows the bag that it's in" {
  mail = sketched("b1( A1 B2( A2 ) B3# ) A3")
  expect mail.lines.map(line => "{line.item.number}/{mail.bag_of(line)?.number else ""}").join(" ")
    == "B1/ A1/B1 B2/B1 A2/B2 B3/B1 A3/"
}

test "a number can't be in two places, however it's spelled" {
  expect sketched("B1( A1 B2( a-1 ) )") fails :repeated("A1")
  expect sketched("B1( B1# )") fails :repeated("B1")
}

expect sketched("A/1") fails :unreadable("A/1")

test "an unopened bag can't be given contents" {
  expect json.decode_strict<Entry>(`{"kind":"unopened_bag","number":"B1"}`) is :unopened_bag(_)
  expect json.decode_strict<Entry>(`{"kind":"unopened_bag","number":"B1","contents":[]}`) fails _
}

fn loose(count: Size) -> Text { List.filled_by(count, i => "A{i}").join(" ") }
fn nested(depth: Size) -> Text { List.filled_by(depth, i => "B{i}( ").join("") + "A1" }

test "a listing may reach its limits, but not pass them" {
  expect sketched(loose(2_000)).lines.size == 2_000
  expect sketched(loose(2_001)) fails :too_many
  expect sketched(nested(16)).lines.size == 17
  expect sketched(nested(17)) fails :too_deep
}
