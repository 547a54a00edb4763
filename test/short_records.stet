// Sends the largest short records to the built server, under its real CPU limits.
import exec
import json
import web
import ./calls { Entry, Record, add_staff, articles, most_items, post, start }

fn expect_same_in_full(client: web.Client, short: Record, found: [Entry]) {
  full = Record { reference: short.reference, manifest: short.manifest, found }
  statuses = [Record { ..short, rest_as_listed: true }, full].map(
    record => post(client, "/reports", json.encode(record))
  )
  if statuses != [201, 200] { panic("{short.reference} and its full form got {statuses}") }
}

fn main() {
  server = start()
  asha = add_staff("asha", "postmaster", "rampur")

  bags = articles("C").map(entry => Entry { kind: "bag", number: entry.number, contents: [] })
  expect_same_in_full(asha, Record { reference: "bags", manifest: bags, found: [] }, bags)

  // Every article is missing, and has a near match.
  (manifest, found) = (articles("A"), articles("B"))
  slips = Record { reference: "slips", manifest, found, not_found: manifest }
  expect_same_in_full(asha, slips, found)

  // Each sealed bag is compared with each bag that's taken as opened, and only the last is near
  // one.
  (half, label) = (most_items / 2, bags[0].number)
  sealed = List.filled_by(half - 1, i => "C{i.zero_pad(29)}DD")
  for (last, expected) in [(label[1..], 400), ("KL500", 201)] {
    record = Record {
      reference: "sealed",
      manifest: bags[..half],
      found: (sealed + [last]).map(number => Entry { kind: "unopened_bag", number }),
      rest_as_listed: true,
    }

    status = post(asha, "/reports", json.encode(record))
    if status != expected { panic("the record with {last} got {status}") }
  }

  _ = exec.stop(server, :term, 10s)
}
