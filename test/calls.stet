// What the scripts here share: starting the built server, and calling it.
// A script starts in an empty folder, with the program's path in PROGRAM and its address in URL.
import exec
import json { Json }
import settings
import web

data Login is Json { name: Text, password: Text }
data Session is Json { token: Text }
data NewStaff is Json { name: Text, password: Text, role: Text, office: Text? = none }
data Added is Json { name: Text }
pub data Article { kind: Text = "article", number: Text }
pub data Entry { kind: Text, number: Text, contents: List<Article>? = none }
pub data Row is Json { id: Text }

pub data Record is Json {
  reference: Text,
  dispatched_at: Text = "2020-01-06T06:00:00+05:30",
  observed_at: Text = "2020-01-06T10:00:00+05:30",
  manifest: List<Entry>,
  found: List<Entry>,
  rest_as_listed: Bool? = none,
  not_found: List<Entry>? = none,
}

pub const most_items = 2_000
const password = "a long password"

// Starts the server, and waits until it says that it's ready.
pub fn start() -> exec.Child {
  program = settings.program("PROGRAM") else panic("PROGRAM isn't set")
  options = exec.Start {
    settings: [
      exec.EnvVar { name: "ADMIN_NAME", value: "head" },
      exec.EnvVar { name: "ADMIN_PASSWORD", value: password },
    ],
    output: :pipe,
    error: :inherit,
    overrides: exec.any_environment(),
  }

  :started(server) = exec.start(program, options) else panic("the server didn't start")
  if Exec.stream(server, :output)?.next() is none { panic("the server didn't start") }
  server
}

fn log_in(name: Str) -> web.Client {
  url = settings.url("URL") else panic("URL isn't set")
  var client = web.Client { site: web.site(url) }
  token = client.post_json<Session>("/login", json.encode(Login { name, password })).token
  client.auth = web.bearer_from_secret(copy token, url)
  client
}

pub fn add_staff(name: Str, role: Str, office: Str? = none) -> web.Client {
  _ = log_in("head").post_json<Added>("/staff", json.encode(NewStaff {
    name,
    password,
    role,
    office,
  }))

  log_in(name)
}

// As many articles as a listing may have, with the longest numbers.
pub fn articles(letter: Str) -> List<Entry> {
  loose(List.filled_by(most_items, i => "{letter}{i.zero_pad(31)}"))
}

pub fn loose(numbers: [Text]) -> List<Entry> {
  numbers.map(number => Entry { kind: "article", number })
}

pub fn bagged(numbers: [Text]) -> List<Entry> {
  [Entry { kind: "bag", number: "BB", contents: numbers.map(number => Article { number }) }]
}

pub fn upload(client: web.Client, reference: Str, manifest: [Entry], found: [Entry]) -> Text {
  client.post_json<Row>("/reports", json.encode(Record { reference, manifest, found })).id
}

pub fn decide(client: web.Client, id: Str, verdict: Str) {
  _ = client.post_json<Row>(
    "/reports/{id}/decision",
    json.object().put("verdict", verdict).finish(),
  )
}

// All the rows of a list, such as "returns", that have this status.
pub fn all_rows<T: Json + Owned>(client: web.Client, list: Str, status: Str) -> List<T> {
  var rows = List<T>(), from = ""
  loop {
    page = client.get_json<json.Tree>("/{list}?status={status}&limit=200&from={from}")
    rows.append(page.at(list).decode<List<T>>())
    from = page.at("next").opt_text() else return rows
  }
}

// Returns the reply's status.
pub fn post(client: web.Client, path: Url, body: Str) -> Int {
  request = web.Request { method: "POST", body: :json(body) }
  :response(response) = client.send(path, request) else panic("a request got no reply")
  response.status
}
