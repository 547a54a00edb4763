// Runs the built server, for what a simulation can't show: real sockets, files and CPU limits.
// It starts in an empty folder, with the program's path in PROGRAM and its address in URL.
import exec
import json { Json }
import settings
import unix
import web

data Login is Json { name: Text, password: Text }
data Session is Json { token: Text }
data NewStaff is Json { name: Text, password: Text, role: Text, office: Text? = none }
data Added is Json { name: Text }

const password = "a long password"

// Starts the server, and waits until it says that it's ready.
fn start() -> exec.Child {
  program = settings.program("PROGRAM") else panic("PROGRAM isn't set")
  options = exec.Start {
    settings: [
      exec.EnvVar { name: "ADMIN_NAME", value: "head" },
      exec.EnvVar { name: "ADMIN_PASSWORD", value: "a long password" },
    ],
    output: :pipe,
    error: :inherit,
    overrides: exec.any_environment(),
  }

  :started(server) = exec.start(program, options) else panic("the server didn't start")
  if Exec.stream(server, :output)?.next() is none { panic("the server didn't start") }
  server
}

fn log_in(name: Str) -> web.Client {
  url = settings.url("URL") else panic("URL isn't set")
  var client = web.Client { site: web.site(url) }
  token = client.post_json<Session>("/login", json.encode(Login { name, password })).token
  client.auth = web.bearer_from_secret(copy token, url)
  client
}

fn add_staff(name: Str, role: Str, office: Str? = none) -> web.Client {
  _ = log_in("head").post_json<Added>("/staff", json.encode(NewStaff {
    name,
    password,
    role,
    office,
  }))

  log_in(name)
}

fn main() {
  var server = start()
  _ = add_staff("asha", "postmaster", "rampur")

  // The account is really on the disk.
  _ = exec.stop(server, :kill, 0s)
  server = start()
  _ = log_in("asha")

  // On Windows, :term is a kill.
  stopped = exec.stop(server, :term, 10s)
  if stopped is not :exited(0) and Process.system() is not :windows {
    panic("the server didn't stop cleanly")
  }
}
