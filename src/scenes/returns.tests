// Which items have a return, to which office, and who is shown it.
import server/scenarios { kill, set_disk_fault, start }
import ../main { with_server }
import ./district { District, finds, lookalike, miscopy, misses, true_number, x, y }
import ./replies { line_returns, returns_of }
import ./requests { Record, accept, confirm, decide, log_in, note, postmaster, try_upload, upload }

test "a return is shown to the office that missed it, its finder and the supervisor"
    with scenarios {
  with_server(() => {
    District { rampur, sonpur, tikri, suresh } = District.new()
    shortage = misses(rampur, x, suresh)
    expect returns_of(suresh).is_empty()

    report = finds(sonpur, x, "12:00")
    for client in [rampur, sonpur, suresh] {
      expect client.get("/returns").body
        == `{"returns":[{"kind":"article","number":"EE200000010IN","to":"rampur","last_seen":`
          + `{"office":"sonpur","observed_at":"2027-03-01T12:00:00.000Z","report":"`
          + report
          + `"},"status":"held"}]}`
    }

    expect returns_of(tikri).is_empty() and log_in("head").get("/returns").status() == 403
    expect rampur.get(shortage).text_at("status") == "closed"
    expect rampur.get(shortage).text_at("item.return") == "held"
    expect sonpur.get(shortage).status() == 404
  })
}

test "returns are listed by when they turned up, in pages, by office and by status" with scenarios {
  with_server(() => {
    District { rampur, sonpur, tikri, suresh } = District.new()
    for (office, number) in [(rampur, "A1"), (rampur, "A2"), (tikri, "A3"), (sonpur, "A4")] {
      _ = misses(office, number, suresh)
    }

    _ = finds(sonpur, "A2", "14:00")
    _ = finds(sonpur, "A1 A3", "12:00")
    _ = finds(tikri, "A4", "13:00")
    _ = finds(rampur, "A1", "15:00")
    for (client, query, expected) in [
      (suresh, "", "A2 A4 A3 A1"),
      (suresh, "status=home", "A1"),
      (suresh, "office=sonpur", "A2 A4 A3"),
      (sonpur, "", "A2 A4 A3"),
      (tikri, "office=tikri", "A4 A3"),
      (rampur, "status=held", "A2"),
    ] {
      var numbers = List<Text>(), page = client.get("/returns?limit=1&{query}")
      while page.contains(`"next"`) {
        numbers.push(page.text_at("returns.0.number"))
        page = client.get("/returns?limit=1&{query}&from={page.text_at("next")}")
      }

      expect (numbers + [page.text_at("returns.0.number")]).join(" ") == expected
    }

    expect rampur.get("/returns?office=sonpur").status() == 403
    expect suresh.get("/returns?status=open").status() == 400
  })
}

test "returns can be read after a restart, even if the disk is full" with scenarios {
  with_server(() => {
    District { rampur, sonpur, suresh, .. } = District.new()
    shortage = misses(rampur, x, suresh)
    _ = finds(sonpur, x, "12:00")
    set_disk_fault(:full)
    expect try_upload(rampur, Record { reference: "refused", found: x, seen: "13:00" }).status()
      == 507
    expect line_returns(rampur, shortage) == ["held"]

    kill()
    start([])
    expect line_returns(rampur, shortage) == ["held"]
  })
}

test "a line that has turned up is held until its own office finds it" with scenarios {
  with_server(() => {
    District { rampur, sonpur, tikri, suresh } = District.new()
    shortage = misses(rampur, x, suresh)
    expect not rampur.get(shortage).contains(`"return"`)
    _ = finds(sonpur, x, "12:00")
    _ = finds(tikri, x, "19:00")
    expect line_returns(rampur, shortage) == ["held"]

    back = finds(rampur, x, each("11:00", "12:00", "17:00"))
    expect line_returns(rampur, shortage) == ["home"]
    _ = decide(suresh, back, "rejected")
    expect line_returns(rampur, shortage) == ["held"]
  })
}

test "an office that had an article before it turned up doesn't have it back" with scenarios {
  with_server(() => {
    District { rampur, sonpur, suresh, .. } = District.new()
    _ = upload(rampur, Record {
      reference: "passing through",
      manifest: x,
      found: x,
      seen: "07:00",
    })

    shortage = misses(rampur, x, suresh)
    _ = finds(sonpur, x, "07:01")
    expect line_returns(rampur, shortage) == ["held"]
  })
}

test "a bag goes home as one return, until its contents are seen" with scenarios {
  with_server(() => {
    District { rampur, sonpur, suresh, .. } = District.new()
    shortage = misses(rampur, "KL500( {x} {y} )", suresh)
    _ = finds(sonpur, "KL500#", "12:00")
    expect returns_of(suresh) == ["KL500 to rampur: held, seen at sonpur"]

    _ = finds(rampur, "KL500#", "15:00")
    expect returns_of(suresh) == ["KL500 to rampur: home, seen at rampur"]
    expect rampur.get(shortage).text_at("status") == "open"
    for number in [x, y] {
      expect rampur.get("/articles/{number}").text_at("error") == "never_seen"
    }

    _ = finds(rampur, "KL500( {x} {y} )", "16:00")
    expect returns_of(suresh).sorted()
      == ["{x} to rampur: home, seen at rampur", "{y} to rampur: home, seen at rampur"]
  })
}

test "a bag's return ends when its shortage closes, even by a later shortage's article"
    with scenarios {
  with_server(() => {
    District { rampur, sonpur, tikri, suresh } = District.new()
    shortage = misses(rampur, "BB( CC( ) {x} )", suresh)
    _ = misses(tikri, x, suresh, "11:00")
    _ = finds(sonpur, "BB( CC( ) )", "12:00")
    expect line_returns(rampur, shortage) == ["held", "held", "-"]

    last = finds(sonpur, x, "13:00")
    expect line_returns(rampur, shortage) == ["-", "held", "-"]
    _ = decide(suresh, last, "rejected")
    expect line_returns(rampur, shortage) == ["held", "held", "-"]
  })
}

test "the shortage that missed an item last has its return, whichever is accepted first"
    with scenarios {
  with_server(() => {
    District { rampur, sonpur, tikri, suresh } = District.new()
    (seen, expected) = each(("09:00", "held -"), ("10:00", "- held"), ("11:00", "- held"))
    _ = finds(sonpur, x, "12:00")
    shortages = if each(false, true) {
      [misses(rampur, x, suresh), misses(tikri, x, suresh, seen)]
    } else {
      [misses(tikri, x, suresh, seen), misses(rampur, x, suresh)].reversed()
    }

    expect shortages.flat_map(shortage => line_returns(suresh, shortage)).join(" ") == expected
  })
}

test "an article that's missed again has no return until it turns up again" with scenarios {
  with_server(() => {
    District { rampur, sonpur, tikri, suresh } = District.new()
    _ = misses(tikri, x, suresh, "11:00")
    earlier = misses(rampur, x, suresh)
    _ = finds(sonpur, x, "12:00")
    expect returns_of(suresh) == ["{x} to tikri: held, seen at sonpur"]
    expect returns_of(rampur).is_empty() and line_returns(rampur, earlier) == ["-"]

    missed_again = Record { reference: "again", manifest: x, sent: "13:00", seen: "15:00" }
    again = accept(suresh, upload(tikri, missed_again))
    expect tikri.get(again).text_at("status") == "open" and returns_of(suresh).is_empty()
  })
}

test "a confirmation with `reopen` moves a return to the other office" with scenarios {
  with_server(() => {
    District { rampur, sonpur, tikri, suresh } = District.new()
    (_, near) = (misses(rampur, true_number, suresh), misses(tikri, lookalike, suresh))
    extra = finds(sonpur, true_number, "12:00")
    expect returns_of(suresh) == ["{true_number} to rampur: held, seen at sonpur"]

    expect confirm(suresh, near, lookalike, true_number, extra, reopen: true) == 204
    expect returns_of(suresh) == ["{lookalike} to tikri: held, seen at sonpur"]
  })
}

test "an office on the way doesn't take over a return by miscopying the article" with scenarios {
  with_server(() => {
    District { rampur, sonpur, tikri, suresh } = District.new()
    owed = misses(rampur, true_number, suresh)
    _ = finds(sonpur, true_number, "12:00")
    expect note(sonpur, [true_number], "13:00").status() == 204
    report =
      upload(tikri, Record { manifest: true_number, found: miscopy, sent: "13:00", seen: "14:00" })
    slip = accept(suresh, report)
    expect returns_of(suresh).is_empty()

    expect confirm(suresh, slip, true_number, miscopy, report) == 204
    for shortage in [owed, slip] { expect suresh.get(shortage).text_at("status") == "closed" }
    expect returns_of(suresh) == ["{true_number} to rampur: held, seen at tikri"]
    expect line_returns(rampur, owed) == ["held"] and line_returns(tikri, slip) == ["-"]
    expect note(tikri, [true_number], "16:00").status() == 204

    _ = finds(rampur, true_number, "18:00")
    if each(false, true) {
      kill()
      start([])
    }

    expect returns_of(suresh) == ["{true_number} to rampur: home, seen at rampur"]
  })
}

test "an article that's missed on its way back changes hands only if it turns up elsewhere"
    with scenarios {
  with_server(() => {
    (District { tikri, suresh, .. }, _) = District.with_x_at_sonpur()
    overlooked = upload(tikri, Record { manifest: x, sent: "13:00", seen: "14:00" })
    is_accepted_first = each(true, false)
    if is_accepted_first { _ = accept(suresh, overlooked) }
    found_again = finds(tikri, x, "15:00")
    if not is_accepted_first { _ = accept(suresh, overlooked) }
    expect returns_of(suresh) == ["{x} to rampur: held, seen at tikri"]

    _ = decide(suresh, found_again, "rejected")
    expect returns_of(suresh).is_empty()
    _ = finds(postmaster("udaipur"), x, "16:00")
    expect returns_of(suresh) == ["{x} to tikri: held, seen at udaipur"]
  })
}

test "if each office that missed an article found it itself, the last one has the return"
    with scenarios {
  with_server(() => {
    District { rampur, tikri, suresh, .. } = District.new()
    _ = accept(suresh, upload(tikri, Record { manifest: x, sent: "13:00", seen: "14:00" }))
    _ = finds(tikri, x, "15:00")
    _ = misses(rampur, x, suresh)
    expect returns_of(suresh) == ["{x} to rampur: held, seen at tikri"]

    _ = finds(rampur, x, "11:00")
    expect returns_of(suresh) == ["{x} to tikri: home, seen at tikri"]
  })
}
