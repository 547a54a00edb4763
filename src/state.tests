// These tests break each rule in `State.rules` on purpose. The routes never do, so nothing else
// would notice if a rule were weakened or removed.
import ./findings { compare }
import ./report { Decision, Heading, Signature, Verdict }
import ./shortage { Shortage }
import ./sighting { Confirmation }
import ./sketch { sketched }
import ./stored_records { heading_of, hour, upload }

fn staffed() -> State {
  var state = State {}
  state.posts.insert("asha", :postmaster("rampur"))
  state.posts.insert("bina", :postmaster("sonpur"))
  state.posts.insert("suresh", :supervisor)
  state
}

// Returns the name of the first rule that the edit breaks, when it's made for `user_id`.
fn broken_rule(before: State, user_id: Str, make_edit: fn(edit State)) -> Text? {
  var after = copy before, tx = saved_state.fake_tx(user_id, Moment.epoch())
  make_edit(edit after)
  saved_state.run_rules(before, after, edit tx)
  "{try tx.broken_rule}"
}

test "only the admin gives or takes away a post" {
  rule = "only the admin gives or takes away a post"
  expect broken_rule(staffed(), "asha", state => state.posts.put("asha", :supervisor)) == rule
  expect broken_rule(staffed(), "suresh", state => state.posts.remove("asha")) == rule
}

// Rampur's report "r1" says that A11 is missing, and that A12 is an extra.
fn reported() -> State {
  var state = staffed()
  upload(edit state, "r1", "rampur", "A11 BB( A33 )", "A12 BB#")
  state
}

test "only an office's postmaster uploads its records" {
  user_id = each("asha", "bina", "suresh", "")
  broken = broken_rule(staffed(), user_id, state => upload(edit state, "r1", "rampur", "", ""))
  expect broken
    == if user_id == "asha" { none } else { "only an office's postmaster uploads its records" }
}

test "an opening record is never changed or removed" {
  rule = "an opening record is never changed or removed"
  expect broken_rule(reported(), "asha", state => state.reports.remove("r1")) == rule
  expect broken_rule(reported(), "asha", state => state.comparisons.remove("r1")) == rule

  report = reported().reports.get("r1") else panic("there's no report")
  for edited in [
    Report { ..report, heading: Heading { ..report.heading, observed_at: hour(9) } },
    Report { ..report, uploaded: Signature { by: "someone else", at: hour(3) } },
  ] {
    expect broken_rule(reported(), "asha", state => state.reports.put("r1", edited)) == rule
  }
}

fn set_verdict(edit state: State, verdict: Verdict) {
  decision = Decision { verdict, signature: Signature { by: "someone", at: hour(4) } }
  expect state.reports.update("r1", report => { report.decision = decision })
}

test "only a supervisor decides a report, and only once" {
  rule = "only a supervisor decides a report, and only once"
  var before = reported()
  expect broken_rule(before, "suresh", state => set_verdict(edit state, :accepted)) is none
  expect broken_rule(before, "asha", state => set_verdict(edit state, :accepted)) == rule
  set_verdict(edit before, :rejected)
  expect broken_rule(before, "suresh", state => set_verdict(edit state, :accepted)) == rule
}

fn add_shortage(edit state: State) {
  report = state.reports.get("r1") else panic("there's no report")
  shortage = Shortage.new("r1", report.heading, state.comparison("r1").findings.missing[0])
  state.shortages.insert("s1", shortage)
}

test "a shortage comes from an accepted report, and is never removed" {
  rule = "a shortage comes from an accepted report, and is never removed"
  var before = reported()
  expect broken_rule(before, "suresh", add_shortage) == rule
  set_verdict(edit before, :accepted)
  expect broken_rule(before, "suresh", add_shortage) is none
  add_shortage(edit before)
  expect broken_rule(before, "suresh", state => state.shortages.remove("s1")) == rule
}

fn put_shortage(edit state: State, office: Str, manifest: Str) {
  missing = compare(sketched(manifest), sketched("")).missing[0]
  state.shortages.put("s1", Shortage.new("r1", heading_of("r1", office), missing))
}

test "a shortage keeps its office and all its lines" {
  var before = staffed()
  upload(edit before, "r1", "rampur", "BB( A11 A22 )", "")
  set_verdict(edit before, :accepted)
  put_shortage(edit before, "rampur", "BB( A11 A22 )")

  (office, manifest) =
    each(("sonpur", "BB( A11 A22 )"), ("rampur", "BB( A11 )"), ("rampur", "BB( A11 A23 )"))
  expect broken_rule(before, "suresh", state => put_shortage(edit state, office, manifest))
    == "a shortage keeps its office and all its lines"
}

fn article(number: Str) -> Item { Item { kind: :article, number } }

fn State.extra(self) -> Sighting { @sightings_of(article("A12"))[0] }

fn State.file(edit self, sighting: Sighting) {
  @sightings.put(sighting_key(sighting.item, sighting.report_id), sighting)
}

fn State.withdraw(edit self, sighting: Sighting) {
  @sightings.remove(sighting_key(sighting.item, sighting.report_id))
}

fn confirmed_as(number: Str, found: Sighting) -> Sighting {
  signature = Signature { by: "someone", at: hour(4) }
  confirmation = Confirmation { found_as: found.item.number, signature }
  Sighting { ..found, item: Item { ..found.item, number }, basis: :confirmed(confirmation) }
}

fn State.refile(edit self, found: Sighting, number: Str) {
  @file(confirmed_as(number, found))
  @withdraw(found)
}

test "only a supervisor confirms or withdraws a sighting" {
  rule = "only a supervisor confirms or withdraws a sighting"
  extra = reported().extra()
  expect broken_rule(reported(), "suresh", state => state.refile(extra, "A11")) is none
  expect broken_rule(reported(), "asha", state => state.refile(extra, "A11")) == rule
  expect broken_rule(reported(), "asha", state => state.file(confirmed_as("A11", extra))) == rule
  expect broken_rule(reported(), "asha", state => state.withdraw(extra)) == rule
}

test "a sighting is of what its record found, there and then" {
  rule = "a sighting is of what its record found, there and then"
  extra = reported().extra()
  forged = each(
    Sighting { ..extra, item: article("A33"), inside: "BB", basis: :listed },  // BB wasn't opened.
    Sighting { ..extra, item: article("A11"), basis: :listed },
    Sighting { ..extra, item: article("A99") },
    Sighting { ..extra, item: article("BB") },
    Sighting { ..extra, report_id: "r2" },
  )
  expect broken_rule(reported(), each("asha", "bina", "suresh"), state => state.file(forged))
    == rule
}

test "not even a supervisor can move a sighting, or bring back a rejected one" {
  rule = "a sighting is of what its record found, there and then"
  var before = reported()
  extra = before.extra()
  moved = each(
    Sighting { ..extra, heading: Heading { ..extra.heading, office: "sonpur" } },
    Sighting { ..extra, heading: Heading { ..extra.heading, observed_at: hour(9) } },
    Sighting { ..extra, inside: "BB" },
  )
  expect broken_rule(before, "suresh", state => state.file(moved)) == rule

  other_key = sighting_key(article("A33"), "r1")
  expect broken_rule(before, "suresh", state => state.sightings.put(other_key, extra)) == rule

  set_verdict(edit before, :rejected)
  before.sightings.clear()
  expect broken_rule(before, "suresh", state => state.file(extra)) == rule
}

fn State.listed_bag(self) -> Sighting { @sightings_of(Item { kind: :bag, number: "BB" })[0] }

test "a sighting comes with its upload, or uses up an extra that's one slip away" {
  rule = "a sighting comes with its upload, or uses up an extra that's one slip away"
  var before = reported()
  (extra, bag) = (before.extra(), before.listed_bag())
  expect broken_rule(
    before,
    "bina",
    state => upload(edit state, "r2", "sonpur", "A11", "CC( A11 )"),
  ) is none
  expect broken_rule(before, "suresh", state => state.refile(extra, "A33")) == rule
  expect broken_rule(before, "suresh", state => state.refile(bag, "BB1")) == rule
  expect broken_rule(before, "suresh", state => state.file(confirmed_as("A11", extra))) == rule

  before.refile(extra, "A11")
  expect broken_rule(before, "suresh", state => state.refile(extra, "A13")) == rule
  expect broken_rule(before, "asha", state => state.file(extra)) == rule
}

test "a sighting stands until it's rejected, or confirmed as another number" {
  rule = "a sighting stands until it's rejected, or confirmed as another number"
  var before = reported()
  (extra, bag) = (before.extra(), before.listed_bag())
  for sighting in [extra, bag] {
    expect broken_rule(before, "suresh", state => state.withdraw(sighting)) == rule
  }

  for edited in [
    Sighting { ..bag, basis: :extra },
    Sighting { ..extra, basis: :listed },
    Sighting { ..extra, basis: :miscopied_on_list },
  ] {
    expect broken_rule(before, "suresh", state => state.file(edited)) == rule
  }

  set_verdict(edit before, :rejected)
  expect broken_rule(before, "suresh", state => state.withdraw(bag)) is none
}

test "only an office's postmaster notes what it sent, and a note is final" {
  rule = "only an office's postmaster notes what it sent, and a note is final"
  var before = staffed()
  (key, note) = (note_key(article("A11"), "rampur", hour(4)), Note { sent_at: hour(4), by: "asha" })
  expect broken_rule(before, "asha", state => state.notes.insert(key, note)) is none
  for other in ["bina", "suresh"] {
    expect broken_rule(before, other, state => state.notes.insert(key, note)) == rule
  }

  before.notes.insert(key, note)
  expect broken_rule(before, "asha", state => state.notes.put(key, Note { ..note, by: "" })) == rule
  expect broken_rule(before, "asha", state => state.notes.remove(key)) == rule
}

test "only a supervisor waives a return" {
  rule = "only a supervisor waives a return"
  var before = reported()
  extra = before.extra()
  key: WaiverKey = ("s1", "article", "A12")
  signature = Signature { by: "someone", at: hour(4) }
  waiver = Waiver { item: extra.item, reason: "Delivered", signature, last_seen: extra }
  expect broken_rule(before, "suresh", state => state.waivers.insert(key, waiver)) is none
  expect broken_rule(before, "asha", state => state.waivers.insert(key, waiver)) == rule

  before.waivers.insert(key, waiver)
  expect broken_rule(before, "asha", state => state.waivers.remove(key)) == rule
}
