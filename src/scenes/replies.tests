// What scenes read from the server's replies.
import json
import server/scenarios { Reply, TestClient }

pub fn is_refused(reply: Reply, status: Int, code: Str) -> Bool {
  reply.status() == status and reply.text_at("error") == code
}

pub data ShownPlace is json.Json { office: Text, observed_at: Moment, inside: Text?, report: Text }

pub fn office_of(client: TestClient, article: Str) -> Text {
  client.get("/articles/{article}").text_at("last_seen.office")
}

// The office and the time of an article's last known location.
pub fn place_of(client: TestClient, article: Str) -> (Text, Moment) {
  place = json.decode<ShownPlace>(client.get("/articles/{article}").json_at("last_seen"))
  (place.office, place.observed_at)
}

pub data ShownItem { number: Text }
pub data ShownMissing { item: ShownItem, contents: List<ShownItem> }

pub data ShownFindings is json.Json {
  missing: List<ShownMissing>,
  misplaced: List<ShownItem>,
  unchecked: List<ShownItem>,
}

// The sections of a report's findings that aren't empty.
pub fn sections(report: Reply) -> List<Text> {
  all: List<Text> = [
    "missing", "misplaced", "extras", "likely_copying_errors", "failed_check_digits", "unchecked",
  ]

  all.filter(name => report.int_at("findings.{name}.size") > 0)
}

// Each missing item, followed by its contents.
pub fn missing_in(report: Reply) -> List<List<Text>> {
  missing = json.decode<ShownFindings>(report.json_at("findings")).missing
  missing.map(entry => ([entry.item] + entry.contents).map(item => item.number))
}

pub data ShownMatch { found_as: Text, report: Text }

pub data ShownLine {
  number: Text,
  turned_up: ShownPlace?,
  near_matches: List<ShownMatch>,
  may_have_more_near_matches: Bool,
  return_status: Text?,
}

pub ShownLine is json.Json { return_status as "return" }

pub data ShownShortage is json.Json {
  id: Text,
  report: Text,
  office: Text,
  status: Text,
  item: ShownLine,
  contents: List<ShownLine>,
}

pub fn shown_shortages(client: TestClient, query: Str = "") -> List<ShownShortage> {
  json.decode<List<ShownShortage>>(client.get("/shortages?limit=200{query}").json_at("shortages"))
}

// Each line's `return`, or "-" if it leaves that out.
pub fn line_returns(client: TestClient, shortage: Str) -> List<Text> {
  shown = json.decode<ShownShortage>(client.get(shortage).body)
  ([shown.item] + shown.contents).map(line => line.return_status else "-")
}

// Whether a confirmation was refused for the sake of the shortage at this path.
pub fn warns_of(reply: Reply, shortage: Str) -> Bool {
  is_refused(reply, 409, "would_reopen")
    and reply.text_at("message").contains(shortage.trim_prefix("/shortages/"))
}

pub data ShownNote { sent_at: Moment, by: Text }
pub data ShownWaiver { reason: Text, by: Text, at: Moment }

pub data ShownReturn is json.Json {
  kind: Text,
  number: Text,
  to: Text,
  last_seen: ShownPlace,
  status: Text,
  waived: ShownWaiver?,
  sent: ShownNote?,
}

pub fn shown_returns(client: TestClient, query: Str = "") -> List<ShownReturn> {
  json.decode<List<ShownReturn>>(client.get("/returns?{query}").json_at("returns"))
}

pub fn returns_of(client: TestClient, query: Str = "") -> List<Text> {
  shown_returns(client, query)
    .map(row => "{row.number} to {row.to}: {row.status}, seen at {row.last_seen.office}")
}

pub fn is_not_held(reply: Reply, number: Str) -> Bool {
  is_refused(reply, 409, "not_held_here") and reply.text_at("message").contains(number)
}
