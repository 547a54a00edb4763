// Sends the largest short records to the built server, under its real CPU limits.
import exec
import json
import web
import ./calls { Entry, Record, add_staff, articles, most_items, post, start }

fn expect_same_in_full(client: web.Client, short: Record, found: [Entry]) {
  full = Record { reference: short.reference, manifest: short.manifest, found }
  statuses = [Record { ..short, rest_as_listed: true }, full].map(
    record => post(client, "/reports", json.encode(record))
  )
  if statuses != [201, 200] { panic("{short.reference} and its full form got {statuses}") }
}

fn empty_bags() -> List<Entry> {
  articles("C").map(entry => Entry { kind: "bag", number: entry.number, contents: [] })
}

// Each sealed bag is compared with each bag that's taken as opened. Only the last may be near one.
fn expect_sealed_bags(client: web.Client, last: Str, expected: Int) {
  half = most_items / 2
  labels = List.filled_by(half, i => if i < half - 1 { "C{i.zero_pad(29)}DD" } else { "{last}" })
  record = Record {
    reference: "sealed",
    manifest: empty_bags()[..half],
    found: labels.map(number => Entry { kind: "unopened_bag", number }),
    rest_as_listed: true,
  }

  status = post(client, "/reports", json.encode(record))
  if status != expected { panic("the record with {last} got {status}") }
}

fn main() {
  server = start()
  asha = add_staff("asha", "postmaster", "rampur")

  bags = empty_bags()
  expect_same_in_full(asha, Record { reference: "bags", manifest: bags, found: [] }, bags)

  // Every article is missing, and has a near match.
  (manifest, found) = (articles("A"), articles("B"))
  slips = Record { reference: "slips", manifest, found, not_found: manifest }
  expect_same_in_full(asha, slips, found)

  expect_sealed_bags(asha, bags[0].number[1..], 400)
  expect_sealed_bags(asha, "KL500", 201)
  _ = exec.stop(server, :term, 10s)
}
