// Runs the built server, for what a simulation can't show: real sockets, files and CPU limits.
// It starts in an empty folder, with the program's path in PROGRAM and its address in URL.
import exec
import json { Json }
import settings
import unix
import web

data Login is Json { name: Text, password: Text }
data Session is Json { token: Text }
data NewStaff is Json { name: Text, password: Text, role: Text, office: Text? = none }
data Added is Json { name: Text }
data Article { kind: Text = "article", number: Text }
data Row is Json { id: Text }
data Page is Json { shortages: List<Row>, next: Text? }

data Record is Json {
  reference: Text = "1",
  dispatched_at: Text = "2020-01-06T06:00:00+05:30",
  observed_at: Text = "2020-01-06T10:00:00+05:30",
  manifest: List<Article>,
  found: List<Article>,
}

const most_items = 2_000
const password = "a long password"

// Starts the server, and waits until it says that it's ready.
fn start() -> exec.Child {
  program = settings.program("PROGRAM") else panic("PROGRAM isn't set")
  options = exec.Start {
    settings: [
      exec.EnvVar { name: "ADMIN_NAME", value: "head" },
      exec.EnvVar { name: "ADMIN_PASSWORD", value: "a long password" },
    ],
    output: :pipe,
    error: :inherit,
    overrides: exec.any_environment(),
  }

  :started(server) = exec.start(program, options) else panic("the server didn't start")
  if Exec.stream(server, :output)?.next() is none { panic("the server didn't start") }
  server
}

fn log_in(name: Str) -> web.Client {
  url = settings.url("URL") else panic("URL isn't set")
  var client = web.Client { site: web.site(url) }
  token = client.post_json<Session>("/login", json.encode(Login { name, password })).token
  client.auth = web.bearer_from_secret(copy token, url)
  client
}

fn add_staff(name: Str, role: Str, office: Str? = none) -> web.Client {
  _ = log_in("head").post_json<Added>("/staff", json.encode(NewStaff {
    name,
    password,
    role,
    office,
  }))

  log_in(name)
}

// As many articles as a listing may have, with the longest numbers.
fn articles(letter: Str) -> List<Article> {
  List.filled_by(most_items, i => Article { number: "{letter}{i.zero_pad(31)}" })
}

fn upload(client: web.Client, manifest: [Article], found: [Article]) -> Text {
  client.post_json<Row>("/reports", json.encode(Record { manifest, found })).id
}

fn shortages(client: web.Client, status: Str) -> List<Row> {
  var rows = List<Row>(), from = ""
  loop {
    page = client.get_json<Page>("/shortages?status={status}&limit=200&from={from}")
    rows.extend(page.shortages)
    from = page.next else return rows
  }
}

fn expect_open(client: web.Client, expected: Int) {
  open = shortages(client, "open").size
  if open != expected { panic("{open} shortages are open, and not {expected}") }
}

fn main() {
  var server = start()
  asha = add_staff("asha", "postmaster", "rampur")
  bina = add_staff("bina", "postmaster", "sonpur")
  suresh = add_staff("suresh", "supervisor")

  // Every article is missing, and has a near match.
  short = upload(asha, articles("A"), articles("B"))
  _ = suresh.post_json<Row>("/reports/{short}/decision", `{"verdict":"accepted"}`)
  expect_open(suresh, most_items)
  extras = upload(bina, [], articles("A"))

  // The upload, and what it closed, are really on the disk.
  _ = exec.stop(server, :kill, 0s)
  server = start()
  if shortages(suresh, "closed").size != most_items { panic("the closed shortages are lost") }
  expect_open(suresh, 0)
  _ = suresh.post_json<Row>("/reports/{extras}/decision", `{"verdict":"rejected"}`)
  expect_open(suresh, most_items)

  // On Windows, :term is a kill.
  stopped = exec.stop(server, :term, 10s)
  if stopped is not :exited(0) and Process.system() is not :windows {
    panic("the server didn't stop cleanly")
  }
}
