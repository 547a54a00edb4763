// Noting that a return was sent on, and waiving one.
import tasks
import server/scenarios { Reply, TestClient, kill, power_loss, start }
import ../main { with_server }
import ./district { District, finds, miscopy, misses, true_number, x, y }
import ./replies { ShownNote, is_not_held, is_refused, returns_of, shown_returns, shown_shortages }
import ./requests { Record, confirm, decide, moment, note, supervisor, upload, waive }

test "only the office that holds an article notes it as sent, and its first note stays"
    with scenarios {
  with_server(() => {
    (District { rampur, sonpur, suresh, .. }, _) = District.with_x_at_sonpur()
    expect note(sonpur, [x], "11:00").status() == 400
    expect is_not_held(note(sonpur, [x, y], "13:00"), y)
    expect is_not_held(note(rampur, [x], "13:00"), x)
    expect note(suresh, [x], "13:00").status() == 403
    expect returns_of(suresh) == ["{x} to rampur: held, seen at sonpur"]

    for sent_at in ["13:00", "14:00", "12:30"] { expect note(sonpur, [x], sent_at).status() == 204 }
    expect note(sonpur, [x], "11:00").status() == 400
    power_loss()
    start([])
    expect returns_of(rampur, "status=sent") == ["{x} to rampur: sent, seen at sonpur"]
    expect shown_returns(sonpur)[0].last_seen.observed_at == moment("12:00")
    expect shown_returns(sonpur)[0].sent == ShownNote { sent_at: moment("13:00"), by: "sonpur" }

    // The note of 14:00 wasn't kept.
    _ = finds(sonpur, x, "13:30")
    expect returns_of(rampur, "status=held") == ["{x} to rampur: held, seen at sonpur"]
  })
}

test "a sent article is followed through other offices until it's home" with scenarios {
  with_server(() => {
    (District { rampur, sonpur, tikri, suresh }, _) = District.with_x_at_sonpur()
    expect note(sonpur, [x], "13:00").status() == 204
    astray = finds(tikri, x, "15:00")
    expect returns_of(tikri) == ["{x} to rampur: held, seen at tikri"]
    expect returns_of(sonpur).is_empty()

    _ = decide(suresh, astray, "rejected")
    expect shown_returns(sonpur)[0].sent == ShownNote { sent_at: moment("13:00"), by: "sonpur" }

    _ = finds(rampur, x, "17:00")
    expect returns_of(suresh) == ["{x} to rampur: home, seen at rampur"]
    expect is_not_held(note(rampur, [x], "18:00"), x)
    _ = finds(tikri, x, "19:00")
    for client in [rampur, suresh] {
      expect returns_of(client) == ["{x} to rampur: home, seen at tikri"]
    }

    expect returns_of(sonpur).is_empty() and returns_of(tikri).is_empty()
    expect is_not_held(note(tikri, [x], "19:30"), x)
  })
}

test "a note's time is checked after its items, and its numbers are read as elsewhere"
    with scenarios {
  with_server(() => {
    (District { sonpur, .. }, _) = District.with_x_at_sonpur()
    for sent_at in ["11:59", "20:10"] {
      expect is_not_held(note(sonpur, [x, y], sent_at), y)
      expect note(sonpur, [x], sent_at).status() == 400
    }

    expect is_not_held(note(sonpur, [x], "13:00", "bag"), x)
    for count in [0, 201] {
      expect note(sonpur, List.filled(count, x), "13:00").status() == 400
    }

    expect note(sonpur, [x, "?"], "13:00").status() == 400
    expect shown_returns(sonpur)[0].status == "held"

    written: List<Text> = List.filled(200, "ee 200-000-010 in")
    expect note(sonpur, written, each("12:00", "20:04")).status() == 204
    expect shown_returns(sonpur)[0].status == "sent"
  })
}

fn has_nothing_to_waive(reply: Reply) -> Bool { is_refused(reply, 409, "nothing_to_waive") }

test "a supervisor's waiver stands until its sighting is rejected" with scenarios {
  with_server(() => {
    (District { sonpur, tikri, suresh, .. }, report) = District.with_x_at_sonpur()
    expect waive(sonpur, x).status() == 403
    for reason in ["Sonpur can deliver it", "Second thoughts"] {
      expect waive(suresh, x, reason).status() == 204
    }

    waived = shown_returns(sonpur, "status=waived")[0].waived else panic("it has no waiver")
    expect waived.reason == "Sonpur can deliver it" and waived.by == "suresh"
    expect moment("20:00") < waived.at < moment("20:05")
    expect is_not_held(note(sonpur, [x], "13:00"), x)

    _ = finds(tikri, x, "15:00")
    expect returns_of(suresh) == ["{x} to rampur: waived, seen at tikri"]
    _ = decide(suresh, report, "rejected")
    expect returns_of(suresh, "status=held") == ["{x} to rampur: held, seen at tikri"]
    expect has_nothing_to_waive(waive(suresh, y))

    reason = "é".repeat(500)
    for unfit in ["", "{reason}."] { expect waive(suresh, x, unfit).status() == 400 }
    expect waive(suresh, "ee 200-000-010 in", reason).status() == 204
    expect shown_returns(tikri)[0].waived?.reason == reason
  })
}

test "a waiver outranks a note, and gives way to coming home" with scenarios {
  with_server(() => {
    (District { rampur, sonpur, suresh, .. }, _) = District.with_x_at_sonpur()
    expect note(sonpur, [x], "13:00").status() == 204 and waive(suresh, x).status() == 204
    expect shown_returns(rampur)[0].status == "waived" and shown_returns(rampur)[0].sent is none

    _ = finds(rampur, x, "17:00")
    expect shown_returns(rampur)[0].status == "home" and shown_returns(rampur)[0].waived is none
    expect has_nothing_to_waive(waive(suresh, x))
  })
}

test "a waiver doesn't cover a later shortage, though a note does" with scenarios {
  with_server(() => {
    (District { sonpur, tikri, suresh, .. }, _) = District.with_x_at_sonpur()
    expect note(sonpur, [x], "13:00").status() == 204 and waive(suresh, x).status() == 204
    _ = misses(tikri, x, suresh, "11:00")
    expect returns_of(suresh) == ["{x} to tikri: sent, seen at sonpur"]
  })
}

test "a waiver falls when its sighting is confirmed as another, even if a third takes its place"
    with scenarios {
  with_server(() => {
    District { rampur, sonpur, tikri, suresh } = District.new()
    (exact, near) = (misses(rampur, "A11", suresh), misses(tikri, "A12", suresh))
    extras = finds(sonpur, "A11 B11", "12:00")
    expect waive(suresh, "A11").status() == 204
    expect confirm(suresh, near, "A12", "A11", extras, reopen: true) == 204
    expect confirm(suresh, exact, "A11", "B11", extras) == 204
    expect returns_of(rampur) == ["A11 to rampur: held, seen at sonpur"]
  })
}

test "a waiver stands if a confirmation leaves its sighting under the number" with scenarios {
  with_server(() => {
    District { rampur, sonpur, tikri, suresh } = District.new()
    (_, slip) = (misses(rampur, true_number, suresh), misses(tikri, miscopy, suresh))
    extra = finds(sonpur, true_number, "12:00")
    expect waive(suresh, true_number).status() == 204
    expect confirm(suresh, slip, miscopy, true_number, extra) == 204
    expect returns_of(rampur) == ["{true_number} to rampur: waived, seen at sonpur"]
  })
}

test "of notes and waivers that race, only those that were acknowledged count" with scenarios {
  with_server(() => {
    (District { sonpur, suresh, .. }, report) = District.with_x_at_sonpur()
    _ = finds(sonpur, x, "11:00")
    (supervisors, times) = ([suresh, supervisor("tara")], ["13:00", "14:00"])
    statuses = simulate(only: [], () => tasks.map_index(4, i => {
      if i < 2 {
        note(sonpur, [x], times[i]).status()
      } else {
        waive(supervisors[i - 2], x).status()
      }
    }))

    expect statuses[2..] == [204, 204] and statuses.all(status => status is 204 | 409)
    expect returns_of(suresh, "status=waived") == ["{x} to rampur: waived, seen at sonpur"]

    // Without the waiver, it's sent just if a note was acknowledged, and by such a note.
    _ = decide(suresh, report, "rejected")
    acknowledged = [0, 1].filter(i => statuses[i] == 204).map(i => moment(times[i]))
    match shown_returns(suresh)[0].sent {
      some(sent) => expect acknowledged.has(sent.sent_at)
      none => expect acknowledged.is_empty()
    }
  })
}

fn statuses_by_kind(client: TestClient) -> List<Text> {
  shown_returns(client).map(row => "{row.kind} {row.status}").sorted()
}

test "an article and a bag with one number are followed separately" with scenarios {
  with_server(() => {
    District { rampur, sonpur, suresh, .. } = District.new()
    _ = misses(rampur, "{x} {x}#", suresh)
    expect shown_shortages(suresh).map(row => row.status) == ["open", "open"]

    _ = finds(sonpur, "{x}#", "12:00")
    closed = suresh.get("/shortages?status=closed")
    expect closed.int_at("shortages.size") == 1 and closed.text_at("shortages.0.item.kind") == "bag"
    expect statuses_by_kind(suresh) == ["bag held"]
    expect suresh.get("/articles/{x}").text_at("error") == "never_seen"

    _ = upload(sonpur, Record { found: x, sent: "06:00", seen: "12:00" })
    expect statuses_by_kind(suresh) == ["article held", "bag held"]

    expect note(sonpur, [x], "13:00").status() == 204
    expect waive(suresh, x, kind: "bag").status() == 204
    expect statuses_by_kind(suresh) == ["article sent", "bag waived"]
    kill()
    start([])
    expect statuses_by_kind(suresh) == ["article sent", "bag waived"]
  })
}
