// Runs the built server, for what a simulation can't show: real sockets, files and CPU limits.
import exec
import json { Json }
import unix
import web
import ./calls {
  Row, add_staff, all_rows, articles, bagged, decide, loose, most_items, post, start, upload,
}

data Page is Json { shortages: List<Row> }

data NearMatch is Json {
  kind: Text = "article",
  listed_as: Text,
  found_as: Text,
  report: Text,
  reopen: Bool = false,
}

// Returns the reply's status.
fn confirm(client: web.Client, shortage: Str, near: NearMatch) -> Int {
  post(client, "/shortages/{shortage}/confirmations", json.encode(near))
}

fn expect_open(client: web.Client, expected: Int) {
  open = all_rows<Row>(client, "shortages", "open").size
  if open != expected { panic("{open} shortages are open, and not {expected}") }
}

// Opens one shortage of 1,944 articles. Each upload then gives each of them 36 or so near matches.
fn flood_with_near_matches(asha: web.Client, bina: web.Client, suresh: web.Client) {
  var lost = List<Text>(), extras = List<Text>()
  for i in 0..3 * 36 * 36 {
    number = "Q".repeat(29) + i.to_radix(36, 3)
    if (i + i / 36 + i / (36 * 36)) % 2 == 0 { lost.push(number) } else { extras.push(number) }
  }

  decide(suresh, upload(asha, "near", bagged(lost), []), "accepted")
  for i in 0..12 { _ = upload(bina, "near {i}", [], loose(extras)) }
}

// Opens 12 shortages of a bag whose articles have each been seen 100 times, but for H0.
fn flood_with_sightings(bina: web.Client, suresh: web.Client) {
  numbers = List.filled_by(most_items - 1, i => "H{i}")
  for i in 0..100 { _ = upload(bina, "seen {i}", [], loose(numbers[1..])) }
  for i in 0..12 {
    decide(suresh, upload(bina, "lost {i}", bagged(numbers), []), "accepted")
  }
}

fn main() {
  var server = start()
  asha = add_staff("asha", "postmaster", "rampur")
  bina = add_staff("bina", "postmaster", "sonpur")
  suresh = add_staff("suresh", "supervisor")

  // Every article is missing, and has a near match.
  missed = upload(asha, "1", articles("A"), articles("B"))
  decide(suresh, missed, "accepted")
  expect_open(suresh, most_items)
  extras = upload(bina, "1", [], articles("A"))

  // The upload, and what it closed, are really on the disk.
  _ = exec.stop(server, :kill, 0s)
  server = start()
  if all_rows<Row>(suresh, "shortages", "closed").size != most_items {
    panic("the closed shortages are lost")
  }

  expect_open(suresh, 0)
  decide(suresh, extras, "rejected")
  expect_open(suresh, most_items)

  flood_with_near_matches(asha, bina, suresh)
  expect_open(suresh, most_items + 1)

  // One office's long history doesn't stop another's upload, or its rejection.
  flood_with_sightings(bina, suresh)
  last_article = upload(asha, "H0", [], loose(["H0"]))
  expect_open(suresh, most_items + 1)
  decide(suresh, last_article, "rejected")
  expect_open(suresh, most_items + 13)

  // Nor does it stop a confirmation that would reopen those shortages, or its refusal.
  decide(suresh, upload(asha, "J0", loose(["J0"]), []), "accepted")
  report = upload(asha, "H0 again", [], loose(["H0"]))
  near = NearMatch { listed_as: "J0", found_as: "H0", report }
  newest = suresh.get_json<Page>("/shortages?limit=1").shortages[0].id
  statuses = [false, true].map(reopen => confirm(suresh, newest, NearMatch { ..near, reopen }))
  if statuses != [409, 204] { panic("the confirmations got {statuses}") }
  expect_open(suresh, most_items + 13)

  // On Windows, :term is a kill.
  stopped = exec.stop(server, :term, 10s)
  if stopped is not :exited(0) and Process.system() is not :windows {
    panic("the server didn't stop cleanly")
  }
}
