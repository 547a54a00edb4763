// Near matches, confirming one, and when that takes `reopen`.
import json
import tasks
import server/scenarios
import ../main { with_server }
import ./district {
  District, finds, lookalike, miscopy, misses, shortages_and_locations, true_number, x, y,
}
import ./replies { ShownShortage, office_of, returns_of, warns_of }
import ./requests { Record, accept, confirm, decide, postmaster, supervisor, try_confirm, upload }

test "a near match at another office closes a shortage only once it's confirmed" with scenarios {
  with_server(() => {
    (rampur, sonpur, suresh) = (postmaster("rampur"), postmaster("sonpur"), supervisor())
    shortage = accept(suresh, upload(rampur, Record { manifest: true_number }))
    extra = upload(sonpur, Record { found: "{miscopy} EE123456799IN" })
    _ = decide(suresh, extra, "accepted")
    expect confirm(rampur, shortage, true_number, miscopy, extra) == 403
    expect confirm(suresh, shortage, true_number, "EE123456799IN", extra) == 409
    expect rampur.get(shortage).text_at("status") == "open"
    expect rampur.get(shortage).text_at("item.near_matches.0.found_as") == miscopy
    expect rampur.get("/articles/{true_number}").status() == 404

    for _ in 0..2 {
      expect confirm(suresh, shortage, true_number, miscopy, extra) == 204
    }

    expect rampur.get(shortage).text_at("status") == "closed"
    expect rampur.get(shortage).text_at("item.turned_up.confirmed.signature.by") == "suresh"
    expect office_of(rampur, true_number) == "sonpur"
    expect rampur.get("/articles/{miscopy}").status() == 404
  })
}

test "confirming an unopened bag's label doesn't vouch for its contents" with scenarios {
  with_server(() => {
    (rampur, suresh) = (postmaster("rampur"), supervisor())
    report = upload(rampur, Record { manifest: "BB1( A11 )", found: "BB7#" })
    shortage = accept(suresh, report)
    expect confirm(suresh, shortage, "BB1", "BB7", report, "bag") == 204
    expect rampur.get("/bags/BB1").status() == 200 and rampur.get("/articles/A11").status() == 404
    expect rampur.get(shortage).text_at("status") == "open"
  })
}

test "a slip on the way doesn't close a shortage further along" with scenarios {
  with_server(() => {
    (rampur, sonpur, suresh) = (postmaster("rampur"), postmaster("sonpur"), supervisor())
    (listed_as, found_as) = each((true_number, miscopy), (miscopy, true_number))
    (seen, status) = each(("05:00", "open"), ("05:01", "closed"))
    on_the_way = upload(sonpur, Record { manifest: listed_as, found: found_as, seen })
    slip = accept(suresh, on_the_way)
    loss = accept(suresh, upload(rampur, Record { manifest: true_number, seen: "05:00" }))

    // Until it's confirmed, the true number is an extra, which has closed the loss.
    reopen = found_as == true_number and status == "open"
    if reopen {
      expect warns_of(try_confirm(suresh, slip, listed_as, found_as, on_the_way), loss)
    }

    expect confirm(suresh, slip, listed_as, found_as, on_the_way, reopen: reopen) == 204
    expect sonpur.get(slip).text_at("status") == "closed"
    expect rampur.get(loss).text_at("status") == status
  })
}

test "a slip on the way isn't offered as a near match" with scenarios {
  with_server(() => {
    (rampur, sonpur, suresh) = (postmaster("rampur"), postmaster("sonpur"), supervisor())
    on_the_way = upload(sonpur, Record { manifest: true_number, found: miscopy, seen: "03:00" })
    loss = accept(suresh, upload(rampur, Record { manifest: true_number, seen: "05:00" }))
    expect rampur.get(loss).int_at("item.near_matches.size") == 0
    expect confirm(suresh, loss, true_number, miscopy, on_the_way) == 409
  })
}

test "a line shows its earliest near matches, and the others can still be confirmed"
    with scenarios {
  with_server(() => {
    (rampur, sonpur, suresh) = (postmaster("rampur"), postmaster("sonpur"), supervisor())
    shortage = accept(suresh, upload(rampur, Record { manifest: "111", sent: "02:00" }))
    letters = "ABCDEFGHIJKLMNOPQRSTUVWXY".char_list()
    fifty = letters.map(letter => "11{letter} {letter}11").join(" ")
    _ = upload(sonpur, Record { reference: "too early", found: fifty, seen: "02:00" })
    _ = upload(sonpur, Record { reference: "fifty", found: fifty, seen: "06:00" })
    expect rampur.get(shortage).int_at("item.near_matches.size") == 50
    expect rampur.get(shortage).json_at("item.may_have_more_near_matches") == "false"

    // The first is under the same index key as the fifty, and the second isn't.
    earliest =
      upload(sonpur, Record { reference: "earliest", found: each("11Z", "111Z"), seen: "03:00" })
    shown = rampur.get(shortage)
    expect shown.int_at("item.near_matches.size") == 50
    expect shown.text_at("item.near_matches.0.report") == earliest
    expect shown.json_at("item.may_have_more_near_matches") == "true"

    latest = upload(sonpur, Record { reference: "latest", found: "112", seen: "07:00" })
    expect not rampur.get(shortage).contains(latest)
    expect confirm(suresh, shortage, "111", "112", latest) == 204
    expect rampur.get(shortage).text_at("status") == "closed"
  })
}

test "a line says that there may be more, if labels that aren't near hide a near match"
    with scenarios {
  with_server(() => {
    District { rampur, sonpur, tikri, suresh } = District.new()
    shortage = misses(rampur, "AB12( )", suresh)
    letters = "ABCDEFGHIJKLMNOPQRSTUVWXYZ".char_list()
    _ = finds(sonpur, letters.map(letter => "B12{letter}( ) B1{letter}2( )").join(" "), "11:00")
    extra = finds(tikri, "CB12( )", "12:00")
    line = json.decode<ShownShortage>(rampur.get(shortage).body).item
    expect line.near_matches.any(near => near.found_as == "CB12") or line.may_have_more_near_matches

    expect confirm(suresh, shortage, "AB12", "CB12", extra, "bag") == 204
    expect rampur.get(shortage).text_at("status") == "closed"
  })
}

test "two supervisors can't confirm one extra as two articles" with scenarios {
  with_server(() => {
    (rampur, supervisors) = (postmaster("rampur"), [supervisor(), supervisor("tara")])
    lost = ["A11", "A12"]
    shortages = lost.map(number => {
      accept(supervisors[0], upload(rampur, Record { reference: number, manifest: number }))
    })

    extra = upload(rampur, Record { reference: "extra", found: "A13" })
    statuses = simulate(
      only: [],
      () => tasks.map_index(2, i => confirm(supervisors[i], shortages[i], lost[i], "A13", extra)),
    )
    expect statuses.sorted() == [204, 409]
    expect rampur.get("/shortages?status=closed").int_at("shortages.size") == 1
  })
}

test "it takes `reopen` to confirm an extra that closed another shortage" with scenarios {
  with_server(() => {
    District { rampur, sonpur, tikri, suresh } = District.new()
    (exact, near) = (misses(rampur, true_number, suresh), misses(tikri, lookalike, suresh))
    extra = finds(sonpur, true_number, "12:00")
    expect tikri.get(near).text_at("item.near_matches.0.found_as") == true_number

    before = shortages_and_locations(suresh)
    refusal = try_confirm(suresh, near, lookalike, true_number, extra, reopen: each(none, false))
    expect warns_of(refusal, exact)
    expect shortages_and_locations(suresh) == before
    expect rampur.get(exact).text_at("status") == "closed"
    expect tikri.get(near).text_at("status") == "open"
    expect office_of(suresh, true_number) == "sonpur"
    expect suresh.get("/articles/{lookalike}").text_at("error") == "never_seen"

    expect confirm(suresh, near, lookalike, true_number, extra, reopen: true) == 204
    expect rampur.get(exact).text_at("status") == "open"
    expect tikri.get(near).text_at("status") == "closed"

    after = shortages_and_locations(suresh)
    for reopen in [none, some(false), some(true)] {
      expect confirm(suresh, near, lookalike, true_number, extra, reopen: reopen) == 204
      expect shortages_and_locations(suresh) == after
    }
  })
}

test "it takes `reopen` to move an extra between the lines of an open shortage" with scenarios {
  with_server(() => {
    District { rampur, sonpur, suresh, .. } = District.new()
    shortage = misses(rampur, "KL500( {true_number} {lookalike} )", suresh)
    extra = finds(sonpur, true_number, "12:00")
    expect rampur.get(shortage).text_at("status") == "open"
    expect warns_of(try_confirm(suresh, shortage, lookalike, true_number, extra), shortage)
  })
}

test "it takes `reopen` to lose a bag, even if its shortage would stay closed" with scenarios {
  with_server(() => {
    District { rampur, sonpur, tikri, suresh } = District.new()
    (exact, near) = (misses(rampur, "BB1( A11 )", suresh), misses(tikri, "BB2#", suresh))
    extra = finds(sonpur, "BB1( A11 )", "12:00")
    expect warns_of(try_confirm(suresh, near, "BB2", "BB1", extra, "bag"), exact)
    expect confirm(suresh, near, "BB2", "BB1", extra, "bag", reopen: true) == 204
    expect rampur.get(exact).text_at("status") == "closed"
  })
}

test "there's no need for `reopen` if the article was seen again" with scenarios {
  with_server(() => {
    District { rampur, sonpur, tikri, suresh } = District.new()
    (exact, near) = (misses(rampur, true_number, suresh), misses(tikri, lookalike, suresh))
    extra = finds(sonpur, true_number, "12:00")
    again = finds(sonpur, true_number, "13:00")
    expect confirm(suresh, near, lookalike, true_number, extra, reopen: each(none, true)) == 204
    for shortage in [exact, near] { expect suresh.get(shortage).text_at("status") == "closed" }
    expect rampur.get(exact).text_at("item.turned_up.report") == again
  })
}

test "a confirmation's other refusals come first, with or without `reopen`" with scenarios {
  with_server(() => {
    District { rampur, sonpur, tikri, suresh } = District.new()
    _ = misses(rampur, true_number, suresh)
    (near, far) = (misses(tikri, lookalike, suresh), misses(tikri, "A11", suresh))
    extra = finds(sonpur, true_number, "12:00")
    reopen: Bool? = each(none, true)
    expect confirm(tikri, near, lookalike, true_number, extra, reopen: reopen) == 403
    expect confirm(suresh, far, lookalike, true_number, extra, reopen: reopen) == 400
    expect try_confirm(suresh, far, "A11", true_number, extra, reopen: reopen).text_at("error")
      == "no_such_near_match"
  })
}

test "two supervisors can't reopen a shortage by each taking one of its two sightings"
    with scenarios {
  with_server(() => {
    District { rampur, sonpur, tikri, suresh } = District.new()
    exact = misses(rampur, "A11", suresh)
    (supervisors, lost) = ([suresh, supervisor("tara")], ["A12", "A13"])
    shortages = lost.map(number => misses(tikri, number, suresh))
    extras = ["12:00", "13:00"].map(seen => finds(sonpur, "A11", seen))
    replies = simulate(only: [], () => tasks.map_index(2, i => {
      try_confirm(supervisors[i], shortages[i], lost[i], "A11", extras[i])
    }))

    expect replies.count(reply => reply.status() == 204) == 1
    expect replies.count(reply => warns_of(reply, exact)) == 1
    expect rampur.get(exact).text_at("status") == "closed"
  })
}

test "what was found in a bag stays inside the label that its finder wrote" with scenarios {
  with_server(() => {
    District { rampur, suresh, .. } = District.new()
    (manifest, found) = ("RB7001( {x} {y} )", "RB7010( {x} )")
    report = upload(rampur, Record { manifest, found, sent: "06:00", seen: "10:00" })
    shortage = accept(suresh, report)
    expect confirm(suresh, shortage, "RB7001", "RB7010", report, "bag") == 204

    expect suresh.get("/articles/{x}").text_at("last_seen.inside") == "RB7010"
    expect suresh.get("/bags/RB7010").text_at("error") == "never_seen"
    bag = suresh.get("/bags/RB7001")
    expect bag.text_at("last_seen.office") == "rampur"
    expect bag.text_at("last_seen.confirmed.found_as") == "RB7010"
    expect rampur.get(shortage).text_at("status") == "open"
    expect returns_of(suresh) == ["RB7001 to rampur: home, seen at rampur"]
  })
}
