// A scene runs the real server on a simulated network, disk and clock. Those here cover every route
// at once, and src/scenes has a file for each subject.
import server/access_test { Customer }
import server/request_search
import server/scenarios { anonymous }
import server/two_worlds
import ./scenes/replies { is_not_held }
import ./scenes/requests {
  Record, accept, confirm, decide, log_in, note, postmaster, supervisor, upload, waive,
}

pub fn with_server(scenario: fn()) {
  scenarios.run(main, settings: ["ADMIN_NAME=head", "ADMIN_PASSWORD=head password"], scenario)
}

// A supervisor belongs to no office, so all of them share one.
fn with_supervisor(scenario: fn()) {
  with_server(() => {
    _ = supervisor()
    scenario()
  })
}

// Sets up an office for the next two tests, which find each route by themselves.
fn set_up_office(name: Str) -> Customer {
  (owner, overseer, spare) = (postmaster(name), log_in("suresh"), log_in(name))
  mark = name.upper_ascii()
  report = upload(owner, Record {
    reference: "{name}-1",
    manifest: "{mark}11 {mark}BAG#",
    found: "{mark}12 {mark}BAG#",
  })

  expect decide(overseer, report, "accepted").status() == 200
  shortage = "/shortages/{owner.get("/shortages").text_at("shortages.0.id")}"
  for reopen in [false, true] {
    expect confirm(overseer, shortage, "{mark}11", "{mark}12", report, reopen: reopen) == 204
  }

  mail = "{mark}OUTER( {mark}33 {mark}INNER# )"
  as_listed = upload(owner, Record { reference: "{name}-2", manifest: mail, found: mail })
  expect decide(overseer, as_listed, "rejected").status() == 200
  _ = upload(owner, Record {
    reference: "{name}-3",
    manifest: "{mark}BAG# {mark}55",
    found: "{mark}BAG# {mark}56",
    rest_as_listed: false,
  })

  _ = upload(owner, Record {
    reference: "{name}-6",
    manifest: "{mark}44 {mark}SACK#",
    rest_as_listed: true,
    not_found: ["{mark}44", "{mark}SACK#"],
  })

  relief = postmaster("{name}-relief")
  strays = "{mark}77 {mark}88 {mark}99"
  _ = accept(overseer, upload(relief, Record { reference: "{name}-4", manifest: strays }))
  _ = upload(owner, Record { reference: "{name}-5", found: strays })
  expect note(owner, ["{mark}77"], "06:00").status() == 204
  expect waive(overseer, "{mark}88").status() == 204
  expect log_in("head").delete("/staff/{name}-relief").status() == 204
  for path in ["/articles/{mark}11", "/bags/{mark}BAG"] { expect owner.get(path).status() == 200 }

  Customer {
    people: [owner],
    staff: [overseer, log_in("head")],
    staff_only: [
      "/staff/*", "/reports/:id/decision", "/shortages/:id/confirmations", "/returns/waivers",
    ],
    leavers: [(spare, spare.new_request("POST", "/logout", ""))],
  }
}

test "each route keeps offices apart, except for tracking an item" with scenarios {
  set_time_limit(5m)
  access_test.run(with_supervisor, set_up_office, [
    :shared("/articles/*"),
    :shared("/bags/*"),
    // A return shows where its item was last seen, whichever office saw it.
    :shared_reply("GET /returns"),
    :shared_table("returns"),
  ])
}

// What an office found is shared, so the secret record finds nothing.
test "an office can't tell that another has a report or a shortage" with scenarios {
  two_worlds.run(with_server, worlds => {
    (rampur, sonpur, suresh) = (postmaster("rampur"), postmaster("sonpur"), supervisor())
    _ = accept(suresh, upload(sonpur, Record { manifest: "A11", found: "A12 A22 A33" }))
    _ = accept(suresh, upload(rampur, Record { manifest: "A33" }))

    // An office is told whose mail it holds, so A22 moves on.
    _ = upload(postmaster("tikri"), Record { found: "A22", seen: "06:00" })
    secret = worlds.secretly(
      owner: rampur,
      outsiders: [sonpur, log_in("head"), anonymous()],
      () => {
        report = upload(rampur, Record { reference: "2", manifest: "BB( A11 A22 )" })
        rampur.get(accept(suresh, report))
      },
    )

    expect note(sonpur, ["A33"], "07:00").status() == 204
    expect is_not_held(note(sonpur, ["A22"], "07:00"), "A22")
    worlds.also_get([
      "/shortages/{secret.text_at("id")}",
      "/reports/{secret.text_at("report")}",
      "/shortages?limit=1",
      "/reports?limit=1",
      "/returns?limit=1",
      "/articles/A22",
      "/bags/BB",
    ])
  })
}

test "no sequence of requests breaks a rule" (seed: request_search.Seed) with scenarios {
  request_search.run(with_supervisor, seed, set_up_office)
}
