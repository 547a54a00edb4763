// Where an item was last seen. slips.tests has articles with several numbers.
import server/scenarios
import ../main { with_server }
import ./replies { office_of }
import ./requests { Record, decide, postmaster, supervisor, upload }

test "a location goes by observation time, whichever upload comes first" with scenarios {
  with_server(() => {
    (rampur, sonpur) = (postmaster("rampur"), postmaster("sonpur"))
    (rampur_saw, expected) = each(("06:00", "rampur"), ("04:00", "sonpur"), ("05:00", "sonpur"))
    uploads = [
      (rampur, Record { manifest: "A11", found: "A11", seen: rampur_saw }),
      (sonpur, Record { found: "A11" }),
    ]
    first = each(0, 1)
    for (client, record) in [uploads[first], uploads[1 - first]] { _ = upload(client, record) }
    expect office_of(rampur, "a11") == expected
  })
}

test "an unopened bag's contents aren't seen until it's opened" with scenarios {
  with_server(() => {
    (rampur, sonpur) = (postmaster("rampur"), postmaster("sonpur"))
    _ = upload(sonpur, Record { manifest: "A11", found: "A11", sent: "00:00", seen: "00:30" })
    _ = upload(rampur, Record { manifest: "BB( CC( A11 A1 ) )", found: "BB( CC# )" })
    expect rampur.get("/bags/CC").text_at("last_seen.inside") == "BB"
    expect office_of(rampur, "A11") == "sonpur"
    expect rampur.get("/articles/A1").text_at("error") == "never_seen"

    _ = upload(rampur, Record {
      reference: "2",
      manifest: "CC( A11 A1 )",
      found: "CC( A11 A1 )",
      seen: "06:00",
    })

    expect office_of(rampur, "A11") == "rampur" and office_of(rampur, "A1") == "rampur"
  })
}

test "rejecting a report takes back what it said was seen" with scenarios {
  with_server(() => {
    (rampur, sonpur, suresh) = (postmaster("rampur"), postmaster("sonpur"), supervisor())
    _ = upload(rampur, Record { manifest: "A11", found: "A11" })
    mistake = upload(sonpur, Record { found: "A11", seen: "06:00" })
    expect office_of(suresh, "A11") == "sonpur"
    expect decide(suresh, mistake, "rejected").status() == 200
    expect office_of(suresh, "A11") == "rampur"
  })
}
