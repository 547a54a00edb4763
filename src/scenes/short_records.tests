// Records that have only what differs from their manifest.
import server/scenarios { TestClient, kill, start }
import ../main { with_server }
import ./district { District, misses, x, y }
import ./replies { missing_in, office_of, returns_of, sections, shown_shortages }
import ./requests { Record, accept, decide, try_upload, upload }

const z = "EE473100558IN"
const listed_mail = "BO1( {x} RB20( {y} {z} ) )"

// The tests of short records start from one of these, in which nothing is written yet.
const full = Record { manifest: listed_mail, sent: "06:00", seen: "10:00" }

const short = Record { ..full, rest_as_listed: true }

// The bags that X, Y and Z were last seen inside.
fn bags_of_xyz(client: TestClient) -> List<Text> {
  [x, y, z].map(number => {
    reply = client.get("/articles/{number}")
    reply.text_at(if reply.status() == 200 { "last_seen.inside" } else { "error" })
  })
}

test "a short record with nothing in it is the same record as a copy of its manifest"
    with scenarios {
  with_server(() => {
    rampur = District.new().rampur
    report = try_upload(rampur, short)
    expect report.status() == 201 and sections(report).is_empty()
    expect office_of(rampur, x) == "rampur" and bags_of_xyz(rampur) == ["BO1", "RB20", "RB20"]

    if each(false, true) {
      kill()
      start([])
    }

    for record in [short, Record { ..full, found: listed_mail }] {
      again = try_upload(rampur, record)
      expect again.status() == 200 and again.body == report.body
    }
  })
}

test "a record is read in full if `rest_as_listed` is false" with scenarios {
  with_server(() => {
    rampur = District.new().rampur
    report = try_upload(rampur, Record { ..full, rest_as_listed: false })
    expect sections(report) == ["missing"] and try_upload(rampur, full).body == report.body
  })
}

test "a short record doesn't mark an unopened bag's contents as seen" with scenarios {
  with_server(() => {
    rampur = District.new().rampur
    report = try_upload(rampur, Record { ..short, found: "BO1( RB20# )" })
    expect sections(report) == ["unchecked"] and report.int_at("findings.unchecked.size") == 2
    expect bags_of_xyz(rampur) == ["BO1", "never_seen", "never_seen"]
    expect try_upload(rampur, Record { ..short, found: "BO1( RB20# )", not_found: [y] }).body
      == report.body
  })
}

test "an item in `not_found` stays unchecked if its bag wasn't opened" with scenarios {
  with_server(() => {
    District { rampur, suresh, .. } = District.new()
    report = try_upload(rampur, Record { ..short, found: "BO1( RB20# )", not_found: [y] })
    expect report.status() == 201 and sections(report) == ["unchecked"]
    expect report.text_at("findings.unchecked.0.number") == y
    expect decide(suresh, report.text_at("id"), "accepted").status() == 200
    expect shown_shortages(suresh).is_empty()
  })
}

test "an article in `not_found` is missing, until another short record finds it" with scenarios {
  with_server(() => {
    District { rampur, sonpur, suresh, .. } = District.new()
    report = try_upload(rampur, Record { ..short, not_found: ["ee 300000026 in"] })
    expect sections(report) == ["missing"] and missing_in(report) == [[y]]
    expect report.text_at("findings.missing.0.item.inside") == "RB20"
    expect bags_of_xyz(rampur) == ["BO1", "never_seen", "RB20"]

    shortage = accept(suresh, report.text_at("id"))
    expect shown_shortages(suresh).map(row => row.status) == ["open"]
    _ = upload(sonpur, Record { ..short, manifest: y, seen: "12:00" })
    expect rampur.get(shortage).text_at("status") == "closed"
    expect returns_of(suresh) == ["{y} to rampur: held, seen at sonpur"]
  })
}

test "a bag in `not_found` takes its contents with it" with scenarios {
  with_server(() => {
    rampur = District.new().rampur
    report = try_upload(rampur, Record { ..short, not_found: ["RB20#"] })
    expect sections(report) == ["missing"] and missing_in(report) == [["RB20", y, z]]
    expect bags_of_xyz(rampur) == ["BO1", "never_seen", "never_seen"]

    again = try_upload(rampur, Record { ..short, not_found: ["RB20#", y] })
    expect again.status() == 200 and again.body == report.body
    other = try_upload(rampur, Record { ..short, not_found: [y] })
    expect other.status() == 409 and other.text_at("error") == "reference_taken"
  })
}

test "an article that she found isn't missing with its bag" with scenarios {
  with_server(() => {
    rampur = District.new().rampur
    report = try_upload(rampur, Record { ..short, found: "BO1( {y} )", not_found: ["RB20#"] })
    expect sections(report) == ["missing", "misplaced"] and missing_in(report) == [["RB20", z]]
    expect report.json_at("findings.misplaced")
      == `[{"kind":"article","number":"EE300000026IN","listed_in":"RB20","found_in":"BO1"}]`
    expect bags_of_xyz(rampur) == ["BO1", "BO1", "never_seen"]
  })
}

test "an inner bag that she found has its contents, though the outer bag is missing"
    with scenarios {
  with_server(() => {
    rampur = District.new().rampur
    report = try_upload(rampur, Record { ..short, found: "RB20( )", not_found: ["BO1#"] })
    expect sections(report) == ["missing", "misplaced"] and missing_in(report) == [["BO1", x]]
    expect report.json_at("findings.misplaced")
      == `[{"kind":"bag","number":"RB20","listed_in":"BO1"}]`
    expect bags_of_xyz(rampur) == ["never_seen", "RB20", "RB20"]
  })
}

test "a short record can have a likely copying error" with scenarios {
  with_server(() => {
    rampur = District.new().rampur
    report = try_upload(rampur, Record { ..short, found: "BO1( EE200000100IN )", not_found: [x] })
    expect sections(report) == ["missing", "extras", "likely_copying_errors", "failed_check_digits"]
    expect missing_in(report) == [[x]]
    expect report.json_at("findings.extras")
      == `[{"kind":"article","number":"EE200000100IN","inside":"BO1"}]`
    expect report.json_at("findings.failed_check_digits") == `["EE200000100IN"]`
    expect report.json_at("findings.likely_copying_errors")
      == `[{"kind":"article","listed_as":"EE200000010IN","found_as":"EE200000100IN"}]`
    expect bags_of_xyz(rampur) == ["never_seen", "RB20", "RB20"]
  })
}

test "a `not_found` that can't be right is refused, and nothing is stored" with scenarios {
  with_server(() => {
    rampur = District.new().rampur
    says_false = Record { ..full, rest_as_listed: false }
    cases: List<(Record, Text)> = [
      (Record { ..full, not_found: [x] }, "not_found: needs rest_as_listed"),
      (Record { ..says_false, not_found: [x] }, "not_found: needs rest_as_listed"),
      (Record { ..short, not_found: ["KL500#"] }, "not_found.KL500: isn't on the manifest"),
      (Record { ..short, not_found: [x, x] }, "not_found.{x}: is there twice"),
      (Record { ..short, not_found: [x, y, x.lower_ascii()] }, "not_found.{x}: is there twice"),
      (Record { ..short, found: "BO1( {x} )", not_found: [x] }, "not_found.{x}: is also in found"),
      (Record { ..short, found: "BO1#", not_found: ["BO1#"] }, "not_found.BO1: is also in found"),
      (Record { ..short, not_found: ["A/1"] }, "not_found.A/1: must be 1 to 32 letters or digits"),
    ]

    for (record, message) in cases {
      refusal = try_upload(rampur, record)
      expect refusal.status() == 400 and refusal.text_at("message") == message
    }

    expect rampur.get("/reports").int_at("reports.size") == 0
    expect bags_of_xyz(rampur).all(answer => answer == "never_seen")
    _ = upload(rampur, Record { ..full, not_found: [] })
  })
}

test "the limit on what's found counts the rest too" with scenarios {
  with_server(() => {
    rampur = District.new().rampur
    record = Record { ..short, manifest: List.filled_by(2_000, i => "A{i}").join(" "), found: x }
    refusal = try_upload(rampur, record)
    expect refusal.status() == 400 and refusal.text_at("message") == "found: has over 2000 items"

    report = try_upload(rampur, Record { ..record, not_found: ["A7"] })
    expect report.status() == 201 and missing_in(report) == [["A7"]]
    expect report.int_at("findings.extras.size") == 1
  })
}

// Sonpur's short record of a bag that has Y listed in it.
const short_of_rb20 = Record { ..short, manifest: "RB20( {y} )", seen: "12:00" }

test "a short record is refused if a sealed bag's label seems to be miscopied" with scenarios {
  with_server(() => {
    District { rampur, sonpur, suresh, .. } = District.new()
    shortage = misses(rampur, y, suresh)
    refusal = try_upload(sonpur, Record { ..short_of_rb20, found: "RB02#" })
    expect refusal.status() == 400
    for label in ["RB02", "RB20"] { expect refusal.text_at("message").contains(label) }
    expect sonpur.get("/reports").int_at("reports.size") == 0
    expect suresh.get("/articles/{y}").text_at("error") == "never_seen"
    expect rampur.get(shortage).text_at("status") == "open"

    report = try_upload(sonpur, Record { ..short_of_rb20, found: "RB20#" })
    expect report.status() == 201 and report.text_at("findings.unchecked.0.number") == y
    expect suresh.get("/articles/{y}").text_at("error") == "never_seen"
  })
}

test "a sealed bag's label isn't in doubt if the listed bag is in `not_found`" with scenarios {
  with_server(() => {
    report = try_upload(District.new().sonpur, Record {
      ..short_of_rb20,
      found: "RB02#",
      not_found: ["RB20#"],
    })

    expect report.status() == 201 and missing_in(report) == [["RB20", y]]
    expect report.json_at("findings.likely_copying_errors")
      == `[{"kind":"bag","listed_as":"RB20","found_as":"RB02"}]`
  })
}

test "a sealed bag is an extra if she wrote the listed one too, or it isn't near" with scenarios {
  with_server(() => {
    sonpur = District.new().sonpur
    (found, extra) = each(("RB02# RB20( )", "RB02"), ("KL500#", "KL500"))
    report = try_upload(sonpur, Record { ..short_of_rb20, found })
    expect report.status() == 201 and sections(report) == ["extras"]
    expect report.text_at("findings.extras.0.number") == extra
    expect sonpur.get("/articles/{y}").text_at("last_seen.inside") == "RB20"
  })
}

test "only an unlisted sealed bag is in doubt, and only beside one that would count as opened"
    with scenarios {
  with_server(() => {
    sonpur = District.new().sonpur
    for at, (manifest, found, status) in [
      ("BO1( RB20( A1 ) )", "BO1( RB2# )", 400),
      ("BO1( RB20( A1 ) )", "KL500( RB200# )", 400),
      ("RB20( ) RB02", "RB02#", 400),
      ("RB20( A1 )", "RB02( ) RB2", 201),
      ("RB20( A1 ) RB02( A2 )", "RB02#", 201),
      ("RB20# RB2", "RB02#", 201),
      ("BO1( RB20( A1 ) )", "BO1# RB02#", 201),
    ] {
      record = Record { reference: "{at}", manifest, found, rest_as_listed: true }
      expect try_upload(sonpur, record).status() == status
    }
  })
}

// An earlier build may have stored it, and the reply may have been lost.
test "a short record that's already stored is a repeat, though its label is in doubt"
    with scenarios {
  with_server(() => {
    sonpur = District.new().sonpur
    id = upload(sonpur, Record {
      ..short_of_rb20,
      found: "RB02# RB20( {y} )",
      rest_as_listed: none,
    })

    again = try_upload(sonpur, Record { ..short_of_rb20, found: "RB02#" })
    expect again.status() == 200 and again.text_at("id") == id
    expect try_upload(sonpur, Record { ..short_of_rb20, found: "RB2#" }).status() == 400
  })
}
