// How requests may write a number.
import json
import server/scenarios { Reply }
import ../drawn_mail { Pick }
import ../main { with_server }
import ./district { District, finds, miscopy, misses, shortages_and_locations, true_number, x }
import ./replies { is_refused, returns_of }
import ./requests { Record, accept, confirm, log_in, note, try_confirm, try_upload, waive }

test "a confirmation's numbers are read as in an upload" with scenarios {
  with_server(() => {
    District { rampur, sonpur, suresh, .. } = District.new()
    shortage = misses(rampur, miscopy, suresh)
    extra = finds(sonpur, true_number, "12:00")
    expect confirm(suresh, shortage, "ee 124356785 in", "EE-123456785-IN", extra) == 204
    expect rampur.get(shortage).text_at("status") == "closed"

    before = shortages_and_locations(suresh)
    expect confirm(suresh, shortage, miscopy, true_number, extra) == 204
    expect shortages_and_locations(suresh) == before

    for (listed_as, found_as, field) in [
      (miscopy, "EE?", "found_as"),
      ("-", miscopy, "listed_as"),
    ] {
      refusal = try_confirm(suresh, shortage, listed_as, found_as, extra)
      expect refusal.status() == 400 and refusal.text_at("field") == field
    }
  })
}

// How to write a character of a number, and what to put before it.
data Stroke { is_small: Bool, gap: Pick }

fn respelled(number: Str, strokes: [Stroke]) -> Text {
  gaps: List<Text> = ["", " ", "-", " - "]
  var written = ""
  for at, character in number.char_list() {
    Stroke { is_small, gap } = strokes[at % strokes.size]
    written.add("{gaps[gap]}{if is_small { character.lower_ascii() } else { character }}")
  }

  written
}

// This has every field and path that holds a number, so add any new one.
test "no request depends on how a number is spelled" (strokes: [Stroke; 5]) with scenarios {
  with_server(() => {
    District { rampur, sonpur, suresh, .. } = District.new()
    spell = Map.of([x, true_number, miscopy, "BB1", "CC2"], n => ("{n}", respelled(n, strokes)))
    plain = Record {
      manifest: "BB1( {x} CC2( ) {miscopy} )",
      found: "BB1( {x} CC2# )",
      sent: "06:00",
      seen: "10:00",
      rest_as_listed: true,
      not_found: [miscopy],
    }

    var body = plain.body()
    for number, written in spell { body = body.replace(json.quote(number), json.quote(written)) }
    report = rampur.post("/reports", body)
    expect report.status() == 201 and try_upload(rampur, plain).status() == 200

    (shortage, extra) = (accept(suresh, report.text_at("id")), finds(sonpur, true_number, "12:00"))
    expect confirm(suresh, shortage, spell[miscopy], spell[true_number], extra) == 204
    expect note(sonpur, [spell[miscopy]], "13:00").status() == 204
    expect returns_of(suresh) == ["{miscopy} to rampur: sent, seen at sonpur"]
    expect waive(suresh, spell[miscopy]).status() == 204
    expect returns_of(suresh) == ["{miscopy} to rampur: waived, seen at sonpur"]

    for (route, number) in [("articles", x), ("bags", "CC2")] {
      reply = suresh.get("/{route}/{spell[number].percent_encode()}")
      expect reply.status() == 200 and reply.body == suresh.get("/{route}/{number}").body
    }
  })
}

test "an unreadable number is refused in the same words, whichever field has it" with scenarios {
  with_server(() => {
    District { rampur, suresh, .. } = District.new()
    shortage = misses(rampur, x, suresh)
    refusals: List<(Reply, Text)> = [
      (try_upload(rampur, Record { manifest: "EE?" }), "manifest.EE?"),
      (try_upload(rampur, Record { found: "EE?" }), "found.EE?"),
      (try_upload(rampur, Record { rest_as_listed: true, not_found: ["EE?"] }), "not_found.EE?"),
      (try_upload(rampur, Record { found: "A".repeat(40) }), "found.{"A".repeat(32)}"),
      (note(rampur, ["EE?"], "13:00"), "number"),
      (waive(suresh, "EE?"), "number"),
      (try_confirm(suresh, shortage, "EE?", x, "any report"), "listed_as"),
    ]

    for (refusal, field) in refusals {
      expect refusal.status() == 400
      expect refusal.text_at("message") == "{field}: must be 1 to 32 letters or digits"
    }

    expect is_refused(suresh.get("/articles/EE%3F"), 404, "not_found")
    expect is_refused(suresh.get("/articles/{x}"), 404, "never_seen")
  })
}

test "only an upload and a confirmation read their numbers before the caller's post"
    with scenarios {
  with_server(() => {
    District { rampur, suresh, .. } = District.new()
    shortage = misses(rampur, x, suresh)
    expect try_upload(suresh, Record { found: "EE?" }).status() == 400
    expect confirm(rampur, shortage, "EE?", x, "any report") == 400
    expect is_refused(note(suresh, ["EE?"], "13:00"), 403, "postmasters_only")
    expect is_refused(waive(rampur, "EE?"), 403, "supervisors_only")
    expect is_refused(log_in("head").get("/articles/EE%3F"), 403, "no_post")
  })
}
