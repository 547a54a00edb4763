// The offices and the articles that most scenes start from.
import server/scenarios { TestClient, wait }
import ./requests { Record, accept, postmaster, supervisor, upload }

pub const x = "EE200000010IN"
pub const y = "EE300000026IN"

pub const true_number = "EE123456785IN"
pub const miscopy = "EE124356785IN"

// Another article's valid number, one slip from `true_number`.
pub const lookalike = "RE123456785IN"

// Three offices on an evening, whose mail was all dispatched at 06:00.
pub data District { rampur: TestClient, sonpur: TestClient, tikri: TestClient, suresh: TestClient }

pub fn District.new() -> District {
  wait(11h)
  District {
    rampur: postmaster("rampur"),
    sonpur: postmaster("sonpur"),
    tikri: postmaster("tikri"),
    suresh: supervisor(),
  }
}

// Returns the shortage's path.
pub fn misses(office: TestClient, mail: Str, suresh: TestClient, seen: Str = "10:00") -> Text {
  accept(suresh, upload(office, Record { reference: mail, manifest: mail, sent: "06:00", seen }))
}

// Returns the report's id.
pub fn finds(office: TestClient, mail: Str, seen: Str) -> Text {
  upload(office, Record { reference: seen, found: mail, sent: "06:00", seen })
}

// Rampur has missed X, and Sonpur has found it at 12:00, in the report whose id is returned.
pub fn District.with_x_at_sonpur() -> (District, Text) {
  district = District.new()
  _ = misses(district.rampur, x, district.suresh)
  report = finds(district.sonpur, x, "12:00")
  (district, report)
}

pub fn shortages_and_locations(suresh: TestClient) -> List<Text> {
  paths: List<Text> = ["/shortages", "/articles/{true_number}", "/articles/{lookalike}"]
  paths.map(path => suresh.get(path).body)
}
