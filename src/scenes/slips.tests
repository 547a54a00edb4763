// The location and the returns of an article whose number a manifest miscopied.
import server/scenarios { kill, start }
import ../main { with_server }
import ./district { District, finds, lookalike, miscopy, misses, true_number }
import ./replies { office_of, place_of, returns_of, shown_returns }
import ./requests {
  Record, accept, confirm, decide, moment, note, postmaster, supervisor, upload, waive,
}

test "if the manifest has the slip, the article stays under its true number" with scenarios {
  with_server(() => {
    (rampur, suresh) = (postmaster("rampur"), supervisor())
    report = upload(rampur, Record { manifest: miscopy, found: true_number })
    shortage = accept(suresh, report)
    expect confirm(suresh, shortage, miscopy, true_number, report) == 204
    expect rampur.get(shortage).text_at("status") == "closed"
    expect office_of(rampur, true_number) == "rampur"
  })
}

test "an article that a manifest miscopied has one location under both numbers" with scenarios {
  with_server(() => {
    (rampur, sonpur, suresh) = (postmaster("rampur"), postmaster("sonpur"), supervisor())
    report = upload(rampur, Record { manifest: miscopy, found: true_number })
    shortage = accept(suresh, report)
    _ = upload(sonpur, Record { manifest: true_number, found: true_number, seen: "06:00" })
    expect rampur.get("/articles/{miscopy}").status() == 404

    expect confirm(suresh, shortage, miscopy, true_number, report) == 204
    for number in [true_number, miscopy] { expect office_of(rampur, number) == "sonpur" }
  })
}

test "a record that has both of an article's numbers gives them one location" with scenarios {
  with_server(() => {
    District { rampur, sonpur, tikri, suresh } = District.new()
    shortage = misses(rampur, miscopy, suresh)
    expect confirm(suresh, shortage, miscopy, true_number, finds(sonpur, true_number, "12:00"))
      == 204
    for number in [miscopy, true_number] {
      expect suresh.get("/articles/{number}").text_at("last_seen.confirmed.found_as") == true_number
    }

    _ = finds(tikri, "BB( {miscopy} ) CC( {true_number} )", "14:00")
    for number in [miscopy, true_number] {
      expect suresh.get("/articles/{number}").text_at("last_seen.inside") == "CC"
    }
  })
}

// Sonpur has found the article that Rampur's list miscopied, in the report whose id is returned.
// She has sent it on, and Tikri has recorded it under the slip at 14:00.
fn District.with_slip_at_tikri() -> (District, Text) {
  district = District.new()
  District { rampur, sonpur, tikri, suresh } = district
  shortage = misses(rampur, miscopy, suresh)
  report = finds(sonpur, true_number, "12:00")
  expect confirm(suresh, shortage, miscopy, true_number, report) == 204
  expect note(sonpur, [miscopy], "13:00").status() == 204
  _ = upload(tikri, Record {
    manifest: miscopy,
    sent: "13:00",
    seen: "14:00",
    rest_as_listed: true,
  })

  (district, report)
}

test "an article has one location, whichever of its numbers it's recorded under" with scenarios {
  with_server(() => {
    (District { rampur, tikri, suresh, .. }, _) = District.with_slip_at_tikri()
    (udaipur, numbers) = (postmaster("udaipur"), [miscopy, true_number])
    for number in numbers {
      expect place_of(suresh, number) == ("tikri", moment("14:00"))
    }

    _ = finds(udaipur, true_number, "16:00")
    if each(false, true) {
      kill()
      start([])
    }

    for number in numbers {
      expect place_of(suresh, number) == ("udaipur", moment("16:00"))
    }

    for client in [suresh, udaipur] {
      expect returns_of(client) == ["{miscopy} to rampur: held, seen at udaipur"]
    }

    expect returns_of(tikri).is_empty()
    expect note(udaipur, [miscopy], "17:00").status() == 204

    _ = finds(rampur, true_number, "18:00")
    expect returns_of(suresh) == ["{miscopy} to rampur: home, seen at rampur"]
    expect shown_returns(suresh)[0].last_seen.observed_at == moment("18:00")
    for number in numbers {
      expect place_of(suresh, number) == ("rampur", moment("18:00"))
    }
  })
}

test "a slip and its true number part again when the confirmation is undone" with scenarios {
  with_server(() => {
    (District { tikri, suresh, .. }, report) = District.with_slip_at_tikri()
    udaipur = postmaster("udaipur")
    _ = finds(udaipur, true_number, "16:00")
    expect decide(suresh, report, "rejected").status() == 200
    expect place_of(suresh, miscopy) == ("tikri", moment("14:00"))
    expect place_of(suresh, true_number) == ("udaipur", moment("16:00"))
    expect returns_of(tikri) == ["{miscopy} to rampur: held, seen at tikri"]
    expect returns_of(udaipur).is_empty()
  })
}

test "a slip of two true numbers goes with that of its latest confirmed sighting" with scenarios {
  with_server(() => {
    District { rampur, sonpur, tikri, suresh } = District.new()
    (udaipur, slip) = (postmaster("udaipur"), "1E123456785IN")
    _ = misses(rampur, lookalike, suresh)
    earlier = misses(rampur, slip, suresh)
    expect confirm(suresh, earlier, slip, lookalike, finds(sonpur, lookalike, "12:00")) == 204
    _ = finds(udaipur, slip, "13:00")
    expect returns_of(udaipur).has("{lookalike} to rampur: held, seen at udaipur")

    missed_later = Record { reference: "later", manifest: slip, sent: "13:00", seen: "14:00" }
    later = accept(suresh, upload(rampur, missed_later))
    latest = finds(tikri, true_number, "15:00")
    expect confirm(suresh, later, slip, true_number, latest) == 204
    expect returns_of(sonpur) == ["{lookalike} to rampur: held, seen at sonpur"]

    _ = finds(udaipur, slip, "16:00")
    numbers = [slip, true_number, lookalike]
    expect numbers.map(number => office_of(suresh, number)) == ["udaipur", "udaipur", "sonpur"]

    _ = decide(suresh, latest, "rejected")
    expect office_of(suresh, lookalike) == "udaipur" and returns_of(sonpur).is_empty()
    expect returns_of(udaipur).has("{lookalike} to rampur: held, seen at udaipur")
  })
}

test "a manifest's slip goes home under its true number" with scenarios {
  with_server(() => {
    District { rampur, sonpur, tikri, suresh } = District.new()
    shortage = misses(rampur, miscopy, suresh)
    extra = finds(sonpur, true_number, "12:00")
    expect returns_of(suresh).is_empty()

    expect confirm(suresh, shortage, miscopy, true_number, extra) == 204
    expect returns_of(sonpur) == ["{miscopy} to rampur: held, seen at sonpur"]

    // It then turned up under the slip itself, and not by the confirmation.
    if each(false, true) { _ = finds(tikri, miscopy, "11:00") }
    _ = finds(tikri, true_number, "13:00")
    expect returns_of(tikri) == ["{miscopy} to rampur: held, seen at tikri"]

    back = finds(rampur, true_number, "15:00")
    expect returns_of(suresh, "status=home") == ["{miscopy} to rampur: home, seen at rampur"]
    _ = decide(suresh, back, "rejected")
    expect returns_of(tikri, "status=held") == ["{miscopy} to rampur: held, seen at tikri"]
  })
}

test "finding the other number doesn't bring an article home, unless the slip was the manifest's"
    with scenarios {
  with_server(() => {
    District { rampur, sonpur, suresh, .. } = District.new()
    (listed_as, found_as) = each((true_number, miscopy), (true_number, lookalike), ("A11", "A12"))
    shortage = misses(rampur, listed_as, suresh)
    expect confirm(suresh, shortage, listed_as, found_as, finds(sonpur, found_as, "12:00")) == 204
    _ = finds(rampur, found_as, "15:00")
    expect returns_of(suresh) == ["{listed_as} to rampur: held, seen at sonpur"]
  })
}

test "an article isn't home because another was once miscopied as its number" with scenarios {
  with_server(() => {
    District { rampur, sonpur, tikri, suresh } = District.new()
    (slip, other) = ("1E123456785IN", lookalike)
    earlier = misses(tikri, slip, suresh)
    expect confirm(suresh, earlier, slip, other, finds(sonpur, other, "12:00")) == 204
    missed_later = Record { reference: "later", manifest: slip, sent: "13:00", seen: "14:00" }
    later = accept(suresh, upload(rampur, missed_later))
    expect confirm(suresh, later, slip, true_number, finds(sonpur, true_number, "15:00")) == 204

    _ = finds(rampur, other, "16:00")
    expect returns_of(suresh) == ["{slip} to rampur: held, seen at sonpur"]
  })
}

test "an article's returns follow it under any of its slips" with scenarios {
  with_server(() => {
    District { rampur, sonpur, tikri, suresh } = District.new()
    slips: List<Text> = [miscopy, "EE123456758IN"]
    shortages = slips.map(slip => misses(rampur, slip, suresh))
    _ = misses(rampur, true_number, suresh)
    for at, seen in ["11:00", "12:00"] {
      extra = finds(sonpur, true_number, seen)
      expect confirm(suresh, shortages[at], slips[at], true_number, extra) == 204
    }

    latest = finds(tikri, slips[each(0, 1)], "14:00")
    for number in slips + [true_number] { expect office_of(suresh, number) == "tikri" }
    expect returns_of(tikri).size == 3 and returns_of(sonpur).is_empty()

    _ = decide(suresh, latest, "rejected")
    expect returns_of(sonpur).size == 3 and returns_of(tikri).is_empty()
  })
}

test "a slip and its true number keep separate returns, and either can be waived" with scenarios {
  with_server(() => {
    District { rampur, sonpur, tikri, suresh } = District.new()
    (_, slip) = (misses(rampur, true_number, suresh), misses(tikri, miscopy, suresh))
    expect confirm(suresh, slip, miscopy, true_number, finds(sonpur, true_number, "12:00")) == 204
    expect returns_of(sonpur, "status=held").size == 2

    (wrong, right) = each((miscopy, true_number), (true_number, miscopy))
    expect waive(suresh, wrong).status() == 204
    expect shown_returns(sonpur, "status=waived").map(row => row.number) == [wrong]
    expect shown_returns(sonpur, "status=held").map(row => row.number) == [right]
  })
}

test "a slip's waiver falls with a sighting of the true number, even once they're parted"
    with scenarios {
  with_server(() => {
    District { rampur, sonpur, tikri, suresh } = District.new()
    shortage = misses(rampur, miscopy, suresh)
    extra = finds(sonpur, true_number, "12:00")
    expect confirm(suresh, shortage, miscopy, true_number, extra) == 204
    _ = finds(sonpur, miscopy, "11:00")
    latest = finds(tikri, true_number, "13:00")
    expect waive(suresh, miscopy).status() == 204

    _ = decide(suresh, extra, "rejected")
    expect returns_of(suresh, "status=waived") == ["{miscopy} to rampur: waived, seen at sonpur"]
    _ = decide(suresh, latest, "rejected")
    expect returns_of(suresh, "status=held") == ["{miscopy} to rampur: held, seen at sonpur"]
  })
}
