// Uploading a record, and reading and deciding its report.
import tasks
import server/scenarios { wait }
import ../main { with_server }
import ./district { District, x, y }
import ./replies { is_refused }
import ./requests { Record, decide, log_in, new_staff, postmaster, supervisor, try_upload, upload }

test "an upload gets a report, which its office and the supervisor can read" with scenarios {
  with_server(() => {
    (rampur, sonpur, suresh) = (postmaster("rampur"), postmaster("sonpur"), supervisor())
    reply = try_upload(rampur, Record { manifest: "BB( CC( A11 ) )", found: "BB( )" })
    expect reply.json_at("findings.missing")
      == `[{"item":{"kind":"bag","number":"CC","inside":"BB"},`
        + `"contents":[{"kind":"article","number":"A11","inside":"CC"}]}]`

    path = "/reports/{reply.text_at("id")}"
    expect rampur.get(path).body == reply.body and suresh.get(path).body == reply.body
    expect sonpur.get(path).status() == 404
    expect log_in("head").get(path).status() == 403
    expect try_upload(suresh, Record {}).status() == 403
  })
}

test "reports are listed newest first, in pages and by office" with scenarios {
  with_server(() => {
    (rampur, sonpur, suresh) = (postmaster("rampur"), postmaster("sonpur"), supervisor())
    older = upload(rampur, Record {})
    newer = upload(sonpur, Record {})
    page = suresh.get("/reports?limit=1")
    expect page.text_at("reports.0.id") == newer
    expect suresh.get("/reports?from={page.text_at("next")}").text_at("reports.0.id") == older
    expect suresh.get("/reports?office=rampur").body == rampur.get("/reports").body
    expect rampur.get("/reports").int_at("reports.size") == 1
    expect rampur.get("/reports?office=sonpur").status() == 403
  })
}

test "a record that can't be right is refused" with scenarios {
  with_server(() => {
    rampur = postmaster("rampur")
    for seen in ["00:30", "01:00", "09:10"] {
      expect try_upload(rampur, Record { seen }).status() == 400
    }

    expect try_upload(rampur, Record { found: "A11 A11" }).text_at("message")
      == "found.A11: is there twice"
    _ = upload(rampur, Record { seen: "09:04" })
  })
}

test "a reference names one record" with scenarios {
  with_server(() => {
    rampur = postmaster("rampur")
    id = upload(rampur, Record { manifest: "A11", found: "A11" })
    again = try_upload(rampur, Record { manifest: "A11", found: "a-11" })
    expect again.status() == 200 and again.text_at("id") == id
    for other in [
      Record { manifest: "A11" },
      Record { found: "A11" },
      Record { manifest: "A11", found: "A11", seen: "06:00" },
    ] {
      expect try_upload(rampur, other).text_at("error") == "reference_taken"
    }
  })
}

test "a record is a repeat, whoever sends it for its office and in whatever time zone"
    with scenarios {
  with_server(() => {
    wait(11h)
    admin = log_in("head")
    expect admin.post("/staff", new_staff("asha", "postmaster", "rampur")).status() == 201
    (asha, record) =
      (log_in("asha"), Record { manifest: x, found: y, sent: "06:00", seen: "10:00" })
    report = try_upload(asha, record)
    expect report.status() == 201
    expect admin.delete("/staff/asha").status() == 204
    expect try_upload(asha, record).status() == 401

    expect admin.post("/staff", new_staff("meena", "postmaster", "rampur")).status() == 201
    in_india =
      record.body().replace("06:00:00Z", "11:30:00+05:30").replace("10:00:00Z", "15:30:00+05:30")
    again = log_in("meena").post("/reports", in_india)
    expect again.status() == 200 and again.body == report.body
    expect again.text_at("uploaded.by") == "asha"
  })
}

test "a rejected record keeps its reference" with scenarios {
  with_server(() => {
    District { rampur, suresh, .. } = District.new()
    mistake = Record { reference: "m", manifest: x, found: y, sent: "06:00", seen: "10:00" }
    id = upload(rampur, mistake)
    expect decide(suresh, id, "rejected").status() == 200
    again = try_upload(rampur, mistake)
    expect again.status() == 200 and again.text_at("status") == "rejected"
    expect suresh.get("/articles/{y}").text_at("error") == "never_seen"

    correction = Record { ..mistake, found: x }
    expect is_refused(try_upload(rampur, correction), 409, "reference_taken")
    _ = upload(rampur, Record { ..correction, reference: "M" })
    expect is_refused(decide(suresh, id, "accepted"), 409, "already_rejected")
  })
}

test "whatever fails, an acknowledged upload is kept and a repeat isn't counted twice"
    with scenarios {
  with_server(() => {
    rampur = postmaster("rampur")
    record = Record { manifest: "A11", found: "A22" }
    replies = simulate(() => tasks.map_index(2, _ => try_upload(rampur, record)))

    id = try_upload(rampur, record).text_at("id")
    for reply in replies {
      if reply.end is :status(200 | 201) { expect reply.text_at("id") == id }
    }

    expect rampur.get("/reports").int_at("reports.size") == 1
  })
}

test "a supervisor accepts a report, and a postmaster can't" with scenarios {
  with_server(() => {
    (rampur, suresh) = (postmaster("rampur"), supervisor())
    id = upload(rampur, Record { manifest: "A11" })
    expect decide(rampur, id, "accepted").status() == 403
    expect suresh.get("/reports?status=pending").int_at("reports.size") == 1

    accepted = decide(suresh, id, "accepted")
    expect accepted.text_at("status") == "accepted" and accepted.text_at("decided.by") == "suresh"
    expect decide(suresh, id, "accepted").body == accepted.body
    expect decide(suresh, id, "rejected").text_at("error") == "already_accepted"
    expect suresh.get("/reports?status=pending").int_at("reports.size") == 0
  })
}
