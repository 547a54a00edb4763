// Sends the largest record astray and home again on the built server, under its real CPU limits.
import exec
import json { Json }
import web
import ./calls { Entry, add_staff, all_rows, articles, decide, most_items, post, start, upload }

data NewNote is Json { sent_at: Text = "2020-01-07T10:00:00+05:30", items: List<Entry> }
data NewWaiver is Json { kind: Text = "article", number: Text, reason: Text }
data Return is Json { number: Text }

fn expect_returns(client: web.Client, status: Str, expected: Int) {
  count = all_rows<Return>(client, "returns", status).size
  if count != expected { panic("{count} returns are {status}, and not {expected}") }
}

fn main() {
  var server = start()
  asha = add_staff("asha", "postmaster", "rampur")
  bina = add_staff("bina", "postmaster", "sonpur")
  suresh = add_staff("suresh", "supervisor")

  // The offices that it has passed through mustn't slow the upload that finds it.
  mail = articles("R")
  for i in 0..60 {
    _ = upload(add_staff("hub{i}", "postmaster", "hub{i}"), "1", mail, mail)
  }

  decide(suresh, upload(asha, "missed", mail, []), "accepted")
  _ = upload(bina, "astray", [], mail)

  note = NewNote { items: mail[..200] }
  waiver = NewWaiver { number: mail[200].number, reason: "x".repeat(1_000) }
  statuses = [
    post(bina, "/returns/sent", json.encode(note)),
    post(suresh, "/returns/waivers", json.encode(waiver)),
  ]
  if statuses != [204, 204] { panic("the note and the waiver got {statuses}") }

  _ = exec.stop(server, :kill, 0s)
  server = start()
  for (status, count) in [("sent", 200), ("waived", 1), ("held", most_items - 201)] {
    expect_returns(bina, status, count)
  }

  _ = upload(asha, "home", [], mail)
  expect_returns(asha, "home", most_items)
  expect_returns(bina, "held", 0)
  _ = exec.stop(server, :term, 10s)
}
