// These tests run the real server on a simulated network, disk and clock.
import json
import server/scenarios { Reply, TestClient, anonymous, as_user }

fn with_server(scenario: fn()) {
  scenarios.run(main, settings: ["ADMIN_NAME=head", "ADMIN_PASSWORD=head password"], scenario)
}

fn try_login(name: Str, password: Str) -> Reply {
  anonymous().post("/login", json.object().put("name", name).put("password", password).finish())
}

fn log_in(name: Str) -> TestClient { as_user(name).with_login(try_login(name, "{name} password")) }

data NewStaff is json.Json { name: Text, password: Text, role: Text, office: Text? }

fn new_staff(name: Str, role: Str, office: Str? = none) -> Text {
  json.encode(NewStaff { name, password: "{name} password", role, office })
}

// Adds an office's postmaster, who is named after it.
fn postmaster(office: Str) -> TestClient {
  expect log_in("head").post("/staff", new_staff(office, "postmaster", office)).status() == 201
  log_in(office)
}

fn supervisor(name: Str = "suresh") -> TestClient {
  expect log_in("head").post("/staff", new_staff(name, "supervisor")).status() == 201
  log_in(name)
}

test "only the admin adds and removes staff" with scenarios {
  with_server(() => {
    (rampur, suresh) = (postmaster("rampur"), supervisor("suresh@example.com"))
    for client in [rampur, suresh] {
      expect client.post("/staff", new_staff("friend", "supervisor")).status() == 403
      expect client.delete("/staff/rampur").status() == 403
    }

    admin = log_in("head")
    expect admin.post("/staff", new_staff("rampur", "supervisor")).status() == 409
    expect admin.post("/staff", new_staff("asha", "postmaster")).status() == 400
    expect admin.post("/staff", new_staff("asha", "supervisor", "rampur")).status() == 400
    expect admin.delete("/staff/head").status() == 403
    expect admin.delete("/staff/suresh@example.com").status() == 204
    expect suresh.post("/logout", "").status() == 401
  })
}

test "staff can replace the password that the admin gave them" with scenarios {
  with_server(() => {
    passwords = `{"old_password":"rampur password","new_password":"only I know this"}`
    expect postmaster("rampur").post("/password", passwords).status() == 200
    expect try_login("rampur", "rampur password").status() == 401
    expect try_login("rampur", "only I know this").status() == 200
  })
}
