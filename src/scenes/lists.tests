// What the lists of reports, shortages and returns have in common.
import server/scenarios
import ../main { with_server }
import ./district { District, finds }
import ./requests { Record, accept, upload }

test "each list has 50 rows to a page, and reads `limit` and `office` alike" with scenarios {
  with_server(() => {
    District { rampur, sonpur, tikri, suresh } = District.new()
    mail = List.filled_by(51, i => "A{i}").join(" ")
    _ = accept(suresh, upload(rampur, Record { manifest: mail, sent: "06:00", seen: "10:00" }))
    _ = finds(sonpur, mail, "12:00")
    for i in 0..49 { _ = upload(tikri, Record { reference: "{i}" }) }

    for list in ["reports", "shortages", "returns"] {
      first = suresh.get("/{list}")
      second = suresh.get("/{list}?from={first.text_at("next")}")
      expect first.int_at("{list}.size") == 50
      expect second.int_at("{list}.size") == 1 and not second.contains(`"next"`)

      for query in ["limit=0", "limit=201", "office=Rampur"] {
        expect suresh.get("/{list}?{query}").status() == 400
      }

      nowhere = suresh.get("/{list}?office=nowhere")
      expect nowhere.status() == 200 and nowhere.int_at("{list}.size") == 0
    }
  })
}
