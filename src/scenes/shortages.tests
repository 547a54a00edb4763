// Which sightings close a shortage.
import tasks
import server/scenarios { kill, start }
import ../main { with_server }
import ./district { District, x, y }
import ./replies { ShownShortage, returns_of, sections, shown_shortages }
import ./requests { Record, accept, decide, moment, postmaster, supervisor, try_upload, upload }

test "another office's extra closes a shortage, until its report is rejected" with scenarios {
  with_server(() => {
    (rampur, sonpur, suresh) = (postmaster("rampur"), postmaster("sonpur"), supervisor())
    report = upload(rampur, Record { manifest: "A11" })
    expect suresh.get("/shortages").int_at("shortages.size") == 0
    shortage = accept(suresh, report)
    expect rampur.get("/shortages?status=open").int_at("shortages.size") == 1
    expect sonpur.get(shortage).status() == 404

    extra = upload(sonpur, Record { found: "A11" })
    expect rampur.get(shortage).text_at("item.turned_up.office") == "sonpur"
    expect rampur.get("/shortages?status=open").int_at("shortages.size") == 0

    _ = decide(suresh, extra, "rejected")
    expect rampur.get(shortage).text_at("status") == "open"
  })
}

test "being seen before the dispatch, or on the way, doesn't close a shortage" with scenarios {
  with_server(() => {
    (rampur, sonpur, suresh) = (postmaster("rampur"), postmaster("sonpur"), supervisor())
    (manifest, seen, status) = each(
      ("", "03:00", "open"),
      ("", "03:01", "closed"),
      ("A11", "05:00", "open"),
      ("A11", "05:01", "closed"),
    )
    _ = upload(sonpur, Record { manifest, found: "A11", seen })
    shortage =
      accept(suresh, upload(rampur, Record { manifest: "A11", sent: "03:00", seen: "05:00" }))
    expect rampur.get(shortage).text_at("status") == status
  })
}

test "a missing bag's shortage closes when its articles are seen, and not before" with scenarios {
  with_server(() => {
    (rampur, sonpur, suresh) = (postmaster("rampur"), postmaster("sonpur"), supervisor())
    shortage = accept(suresh, upload(rampur, Record { manifest: "BB( A11 CC( A22 ) )" }))
    expect suresh.get("/shortages").int_at("shortages.size") == 1

    for (found, status) in [("BB#", "open"), ("BB( A11 )", "open"), ("A22", "closed")] {
      _ = upload(sonpur, Record { reference: found, found })
      expect rampur.get(shortage).text_at("status") == status
    }
  })
}

test "an upload that races with two acceptances closes the one shortage" with scenarios {
  with_server(() => {
    (rampur, sonpur, suresh) = (postmaster("rampur"), postmaster("sonpur"), supervisor())
    report = upload(rampur, Record { manifest: "A11" })
    statuses = simulate(only: [], () => tasks.map_index(3, i => {
      if i == 0 { return try_upload(sonpur, Record { found: "A11" }).status() }

      decide(suresh, report, "accepted").status()
    }))

    expect statuses == [201, 200, 200]
    listed = suresh.get("/shortages")
    expect listed.int_at("shortages.size") == 1 and listed.text_at("shortages.0.status") == "closed"
  })
}

const rb20 = "RB20( {x} {y} )"
const y_beside_rb20 = Record { manifest: rb20, found: "RB20# {y}", sent: "06:00", seen: "10:00" }

// Rampur finds RB20 empty at 14:00. Returns the shortages of X and Y.
fn District.opens_rb20(self, sent: Str = "06:00") -> List<ShownShortage> {
  opened = Record { reference: "opened", manifest: rb20, found: "RB20( )", sent, seen: "14:00" }
  _ = accept(@suresh, upload(@rampur, opened))
  shown_shortages(@suresh).sorted_by(row => row.item.number)
}

test "an article that was found beside its sealed bag isn't short when that's opened"
    with scenarios {
  with_server(() => {
    district = District.new()
    report = try_upload(district.rampur, y_beside_rb20)
    expect sections(report) == ["misplaced", "unchecked"]
    if each(false, true) {
      kill()
      start([])
    }

    rows = district.opens_rb20()
    expect rows.map(row => (row.item.number, row.status)) == [(x, "open"), (y, "closed")]
    place = rows[1].item.turned_up else panic("it hasn't turned up")
    expect place.office == "rampur" and place.observed_at == moment("10:00")
    expect returns_of(district.suresh) == ["{y} to rampur: home, seen at rampur"]
  })
}

test "an earlier sighting only counts if it was misplaced, at that office and after the dispatch"
    with scenarios {
  with_server(() => {
    district = District.new()
    (finder, record, sent) = each(
      (district.sonpur, y_beside_rb20, "06:00"),
      (district.rampur, Record { ..y_beside_rb20, found: "", rest_as_listed: true }, "06:00"),
      (district.rampur, y_beside_rb20, "10:00"),
    )
    _ = upload(finder, record)
    expect district.opens_rb20(sent).map(row => row.status) == ["open", "open"]
  })
}

test "a misplaced article closes its office's shortage when it's uploaded late, until it's rejected"
    with scenarios {
  with_server(() => {
    district = District.new()
    shortage = "/shortages/{district.opens_rb20()[1].id}"
    report = upload(district.rampur, y_beside_rb20)
    expect district.rampur.get(shortage).text_at("status") == "closed"
    _ = decide(district.suresh, report, "rejected")
    expect district.rampur.get(shortage).text_at("status") == "open"
  })
}
