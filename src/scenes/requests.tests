// The requests that scenes send.
import json
import time
import server/scenarios { Reply, TestClient, anonymous, as_user }
import ../sketch

pub fn try_login(name: Str, password: Str) -> Reply {
  anonymous().post("/login", json.object().put("name", name).put("password", password).finish())
}

pub fn log_in(name: Str) -> TestClient {
  as_user(name).with_login(try_login(name, "{name} password"))
}

data NewStaff is json.Json { name: Text, password: Text, role: Text, office: Text? }

pub fn new_staff(name: Str, role: Str, office: Str? = none) -> Text {
  json.encode(NewStaff { name, password: "{name} password", role, office })
}

// Adds an office's postmaster, who is named after it.
pub fn postmaster(office: Str) -> TestClient {
  expect log_in("head").post("/staff", new_staff(office, "postmaster", office)).status() == 201
  log_in(office)
}

pub fn supervisor(name: Str = "suresh") -> TestClient {
  expect log_in("head").post("/staff", new_staff(name, "supervisor")).status() == 201
  log_in(name)
}

// A scene starts just after 09:00 on this day.
fn today(time: Str) -> Text { "2027-03-01T{time}:00Z" }

pub fn moment(time_of_day: Str) -> Moment {
  time.parse(today(time_of_day)) else panic("it isn't a time")
}

data NamedItem is json.Json { kind: Text, number: Text }

// An opening record. Its two sides are sketches, and as in those, "RB20#" in `not_found` is a bag.
// A field that's none is left out of the request.
pub data Record {
  reference: Text = "1",
  manifest: Text = "",
  found: Text = "",
  sent: Text = "01:00",
  seen: Text = "05:00",
  rest_as_listed: Bool? = none,
  not_found: List<Text>? = none,
}

pub fn Record.body(self) -> Text {
  var body = json.object()
    .put("reference", @reference)
    .put("dispatched_at", today(@sent))
    .put("observed_at", today(@seen))
    .raw("manifest", sketch.as_json(@manifest))
    .raw("found", sketch.as_json(@found))
  if @rest_as_listed is some(is_short) { body = body.put("rest_as_listed", is_short) }
  if @not_found is some(words) { body = body.put("not_found", words.map(named_item)) }
  body.finish()
}

fn named_item(word: Text) -> NamedItem {
  match word.strip_suffix("#") {
    some(label) => NamedItem { kind: "bag", number: label }
    none => NamedItem { kind: "article", number: word }
  }
}

pub fn try_upload(client: TestClient, record: Record) -> Reply {
  client.post("/reports", record.body())
}

// Returns the report's id.
pub fn upload(client: TestClient, record: Record) -> Text {
  reply = try_upload(client, record)
  expect reply.status() == 201
  reply.text_at("id")
}

pub fn decide(client: TestClient, id: Str, verdict: Str) -> Reply {
  client.post("/reports/{id}/decision", json.object().put("verdict", verdict).finish())
}

// Accepts a report that has one shortage, and returns the shortage's path.
pub fn accept(client: TestClient, report_id: Str) -> Text {
  expect decide(client, report_id, "accepted").status() == 200
  newest = client.get("/shortages")
  expect newest.text_at("shortages.0.report") == report_id
  "/shortages/{newest.text_at("shortages.0.id")}"
}

data NewConfirmation is json.Json {
  kind: Text,
  listed_as: Text,
  found_as: Text,
  report: Text,
  reopen: Bool?,
}

pub fn try_confirm(
  client: TestClient,
  shortage: Str,
  listed_as: Str,
  found_as: Str,
  report: Str,
  kind: Str = "article",
  reopen: Bool? = none,
) -> Reply {
  body = json.encode(NewConfirmation { kind, listed_as, found_as, report, reopen })
  client.post("{shortage}/confirmations", body)
}

pub fn confirm(
  client: TestClient,
  shortage: Str,
  listed_as: Str,
  found_as: Str,
  report: Str,
  kind: Str = "article",
  reopen: Bool? = none,
) -> Int {
  try_confirm(client, shortage, listed_as, found_as, report, kind, reopen).status()
}

data NewNote is json.Json { sent_at: Text, items: List<NamedItem> }

pub fn note(client: TestClient, numbers: [Text], sent_at: Str, kind: Str = "article") -> Reply {
  items = numbers.map(number => NamedItem { kind, number })
  client.post("/returns/sent", json.encode(NewNote { sent_at: today(sent_at), items }))
}

data NewWaiver is json.Json { kind: Text, number: Text, reason: Text }

pub fn waive(
  client: TestClient,
  number: Str,
  reason: Str = "Delivered",
  kind: Str = "article",
) -> Reply {
  client.post("/returns/waivers", json.encode(NewWaiver { kind, number, reason }))
}
