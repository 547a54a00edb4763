// Compares the service with src/model.tests, after each step of generated runs.
import json
import server/scenarios { Reply, TestClient, kill, power_loss, start }
import ../drawn_mail { DrawnFind, DrawnMail, DrawnSlip, DrawnStray, Pick }
import ../main { with_server }
import ../model { Branch, Loss, Mail, Pairing, Paperwork, Seen, Upload }
import ../sketch
import ./replies {
  ShownFindings, ShownPlace, ShownShortage, is_not_held, missing_in, shown_returns, shown_shortages,
  warns_of,
}
import ./requests {
  Record, accept, confirm, decide, moment, note, postmaster, supervisor, try_confirm, try_upload,
  waive,
}

fn shown_place(seen: Seen) -> ShownPlace {
  ShownPlace {
    office: seen.by.mail.branch.name,
    observed_at: moment(on_the_hour(seen.by.mail.seen)),
    inside: seen.spot.inside,
    report: seen.by.id,
  }
}

fn on_the_hour(hour: Int) -> Text { "{hour.zero_pad(2)}:00" }

fn row_for(rows: [ShownShortage], loss: Loss) -> ShownShortage {
  rows.first_where(row => row.report == loss.missed_by.id and row.item.number == loss.numbers[0])
    else panic("a shortage isn't listed")
}

fn expect_findings(reply: Reply, sent: Upload) {
  expect missing_in(reply) == sent.missing()
  ShownFindings { misplaced, unchecked, .. } = json.decode<ShownFindings>(reply.json_at("findings"))
  expect misplaced.map(item => item.number) == sent.misplaced()
  expect unchecked.map(item => item.number).sorted() == sent.unchecked().sorted()
}

fn expect_locations(suresh: TestClient, uploads: [Upload]) {
  for number in model.articles + model.bags {
    reply = suresh.get("/{model.kind_of(number)}s/{number}")
    match model.location(uploads, number) {
      some(seen) => expect json.decode<ShownPlace>(reply.json_at("last_seen")) == shown_place(seen)
      none => expect reply.status() == 404
    }
  }
}

fn expect_shortages(suresh: TestClient, uploads: [Upload], returns: [model.Return]) {
  rows = shown_shortages(suresh)
  expect rows.size == model.losses(uploads).size
  expect shown_shortages(suresh, "&status=open") == rows.filter(row => row.status == "open")

  near_matches = model.pairings(uploads).filter(pairing => pairing.is_near_match(uploads))
  for loss in model.losses(uploads) {
    row = row_for(rows, loss)
    lines = [row.item] + row.contents
    expect lines.map(line => line.number) == loss.numbers
    expect (row.status == "closed") == loss.is_closed(uploads)
    for line in lines {
      expect line.turned_up
        == model.turned_up(uploads, loss.missed_by, line.number).map(shown_place)
      due = returns.first_where(
        each => each.missed_by == loss.missed_by and each.number == line.number
      )
      expect line.return_status == due?.status
      expect not line.may_have_more_near_matches
      expected = near_matches.filter(near => near.loss == loss and near.listed_as == line.number)
      expect line.near_matches.map(near => (near.report, near.found_as)).sorted()
        == expected.map(near => (uploads[near.finder].id, near.found_as)).sorted()
    }
  }
}

fn expect_returns(client: TestClient, expected: [model.Return]) {
  rows = shown_returns(client)
  expect rows.map(row => row.number).sorted() == expected.map(due => due.number).sorted()

  var turned_up_at = List<Int>()
  for row in rows {
    due = expected.first_where(each => each.number == row.number) else panic("it was expected")
    expect row.to == due.missed_by.mail.branch.name and row.last_seen == shown_place(due.last_seen)
    expect row.status == due.status and row.waived?.reason == due.reason
    expect row.sent?.sent_at == due.sent_at.map(hour => moment(on_the_hour(hour)))
    turned_up_at.push(due.turned_up.by.mail.seen)
  }

  expect turned_up_at.reversed().is_sorted()
  for status in Set.of(rows.map(row => row.status)) {
    expect shown_returns(client, "status={status}") == rows.filter(row => row.status == status)
  }
}

// A Pick counts back from the newest upload. `confirm` picks a near match, and `guess` any pairing.
// `note` and `waive` pick a return.
type Step =
  | send(DrawnMail)
  | send_again(Pick)
  | accept(Pick)
  | reject(Pick)
  | confirm(Pick)
  | guess(Pick)
  | note(Pick, Pick)
  | waive(Pick)
  | crash
  | lose_power

type Steps = List<Step> where it.size <= 12

data Trial {
  branches: List<TestClient>,
  suresh: TestClient,
  uploads: List<Upload> = [],
  paperwork: Paperwork = Paperwork {},
}

fn Trial.new() -> Trial {
  Trial { branches: Branch.all.map(branch => postmaster(branch.name)), suresh: supervisor() }
}

fn Trial.post(self, reference: Str, mail: Mail) -> Reply {
  not_found = mail.not_found.map(numbers => {
    numbers.map(number => if model.bags.has(number) { "{number}#" } else { number })
  })

  try_upload(@branches[Int(mail.branch)], Record {
    reference,
    manifest: mail.manifest,
    found: mail.found,
    sent: on_the_hour(mail.sent),
    seen: on_the_hour(mail.seen),
    rest_as_listed: not_found.map(_ => true),
    not_found,
  })
}

fn Trial.send(edit self, mail: Mail) {
  reference = "{@uploads.size * 7 % 23}"  // These break ties, so they aren't in the uploads' order.
  if mail.has_label_in_doubt() {
    expect @post(reference, mail).status() == 400
    return @send(mail.in_full())
  }

  reply = @post(reference, mail)
  expect reply.status() == 201
  sent = Upload.new(reply.text_at("id"), reference, mail)
  expect_findings(reply, sent)
  if mail.not_found is not none {
    again = @post(reference, mail.in_full())
    expect again.status() == 200 and again.body == reply.body
  }

  @uploads.push(sent)
}

fn Trial.position_of(self, pick: Pick) -> Int { @uploads.size - 1 - pick % @uploads.size }

fn Trial.decide(edit self, pick: Pick, verdict: Str) {
  at = @position_of(pick)
  edit picked = @uploads[at]
  if picked.verdict is none { picked.verdict = verdict }
  expect decide(@suresh, picked.id, verdict).status()
    == if picked.verdict == verdict { 200 } else { 409 }
}

fn Trial.path_of(self, loss: Loss) -> Text {
  "/shortages/{row_for(shown_shortages(@suresh), loss).id}"
}

fn Trial.expect_agreement(self) {
  expect_locations(@suresh, @uploads)
  returns = model.returns(@uploads, @paperwork)
  expect_shortages(@suresh, @uploads, returns)
  expect_returns(@suresh, returns)
  for branch in Branch.all {
    expect_returns(@branches[Int(branch)], returns.filter(due => due.is_shown_to(branch)))
  }
}

fn Trial.pick_return(self, pick: Pick) -> model.Return? {
  returns = model.returns(@uploads, @paperwork)
  if returns.is_empty() { none } else { returns[pick % returns.size] }
}

// Each office tries to note it, from an hour before it was last seen to two hours after.
fn Trial.note(edit self, pick: Pick, delay: Pick) {
  due = @pick_return(pick) else return
  (number, sent_at) = (due.number, due.last_seen.by.mail.seen - 1 + delay)
  for branch in Branch.all {
    reply = note(@branches[Int(branch)], [number], on_the_hour(sent_at), model.kind_of(number))
    if branch != due.last_seen.by.mail.branch or due.status is "home" | "waived" {
      expect is_not_held(reply, number)
    } else if delay == 0 {
      expect reply.status() == 400
    } else {
      expect reply.status() == 204
      if due.status == "held" {
        @paperwork.notes.push(model.Note { number, branch, sent_at })
      }
    }
  }
}

fn Trial.waive(edit self, pick: Pick) {
  due = @pick_return(pick) else return
  (number, reason) = (due.number, "Reason {@paperwork.waivers.size}")
  reply = waive(@suresh, number, reason, model.kind_of(number))
  expect reply.status() == if due.status == "home" { 409 } else { 204 }
  if due.status is "held" | "sent" {
    waiver = model.Waiver { report: due.missed_by.id, number, reason, seen: due.last_seen }
    @paperwork.waivers.push(waiver)
  }
}

fn Trial.confirm(edit self, pairings: [Pairing], pick: Pick) {
  if pairings.is_empty() { return }
  pairing = pairings[pick % pairings.size]
  Pairing { loss, listed_as, found_as, finder } = pairing
  (path, report, kind) = (@path_of(loss), @uploads[finder].id, model.kind_of(listed_as))
  after = if pairing.is_near_match(@uploads) { pairing.confirmed_in(@uploads) } else { @uploads }

  // A supervisor who is warned finds that nothing has changed, and then insists.
  reopened = model.reopened(@uploads, after)
  reopen = not reopened.is_empty()
  if reopen {
    refusal = try_confirm(@suresh, path, listed_as, found_as, report, kind)
    expect reopened.any(other => warns_of(refusal, @path_of(other)))
    @expect_agreement()
  }

  status = confirm(@suresh, path, listed_as, found_as, report, kind, reopen)
  @uploads = after
  is_confirmed = @uploads[finder].confirmed_as.get(found_as) == listed_as
  expect status == if is_confirmed and @uploads[finder].verdict != "rejected" { 204 } else { 409 }
}

fn Trial.play(edit self, steps: [Step]) {
  for step in steps {
    match step {
      :send(drawn) => @send(drawn.mail())
      :send_again(pick) => {
        sent = @uploads[@position_of(pick)]
        reply = @post(sent.reference, sent.mail)
        expect reply.status() == 200 and reply.text_at("id") == sent.id
        expect_findings(reply, sent)
      }
      :accept(pick) => @decide(pick, "accepted")
      :reject(pick) => @decide(pick, "rejected")
      :confirm(pick) =>
        @confirm(model.pairings(@uploads).filter(near => near.is_near_match(@uploads)), pick)
      :guess(pick) => @confirm(model.pairings(@uploads), pick)
      :note(pick, delay) => @note(pick, delay)
      :waive(pick) => @waive(pick)
      :crash | :lose_power => {
        if step is :crash { kill() } else { power_loss() }
        start([])
      }
    }

    @expect_agreement()
  }
}

test "the service agrees with a plain model" (first: [DrawnMail; 3], steps: Steps) with scenarios {
  set_time_limit(120s)
  with_server(() => {
    var trial = Trial.new()
    trial.play(
      first.map(mail => Step.send(mail)) + [Step.accept(0), :accept(1), :confirm(0)] + steps
    )
  })
}

// Drawn steps seldom come in this order.
test "the service agrees with the model as confirmations are made and taken back" (
  mail: [DrawnMail; 4],
  picks: [Pick; 3],
) with scenarios {
  set_time_limit(120s)
  with_server(() => {
    var trial = Trial.new()
    trial.play(mail.map(drawn => Step.send(drawn)) + [Step.accept(0), :accept(2)])
    trial.play(picks.map(pick => Step.confirm(pick)))
    trial.play([:lose_power, :reject(1), :reject(3)])
  })
}

// Drawn mail seldom gives a line a second sighting to fall back on.
test "the service agrees with the model when shortages compete for an extra" (
  found: [DrawnFind; 3],
  picks: [Pick; 3],
) with scenarios {
  set_time_limit(120s)
  with_server(() => {
    var trial = Trial.new()
    manifest = "BB1( {model.letter} {model.parcel} ) {model.letter_miscopy}"
    trial.send(Mail { branch: :rampur, sent: 1, seen: 3, manifest, found: "" })
    for drawn in found { trial.send(drawn.mail()) }
    trial.play([Step.accept(3), :accept(0)] + picks.map(pick => Step.confirm(pick)))
  })
}

// A find is followed by a note, a waiver or a confirmation, and then by another find.
data Leg { find: DrawnStray, then: Errand, pick: Pick, delay: Pick }

type Errand = note | waive | confirm

// Drawn mail seldom goes astray often enough to be noted, waived and found again.
test "the service agrees with the model as mail goes home" (legs: [Leg; 5], rejected: [Pick; 3])
    with scenarios {
  set_time_limit(120s)
  with_server(() => {
    var trial = Trial.new()
    manifest = "BB1( {model.letter} ) {model.parcel_miscopy}"
    trial.send(Mail { branch: :rampur, sent: 0, seen: 2, manifest, found: "" })
    trial.play([:accept(0)])
    for Leg { find, then, pick, delay } in legs {
      trial.send(find.mail())
      trial.play([
        match then {
          :note => :note(pick, delay)
          :waive => :waive(pick)
          :confirm => :confirm(pick)
        },
      ])
    }

    trial.play(rejected.map(pick => Step.reject(pick)))
  })
}

// A true number is found, and the supervisor then confirms one of the near matches.
data TrueFind { branch: Branch, hours_after_two: Pick, is_parcel: Bool, pick: Pick }

// Drawn mail seldom has a confirmed slip that's then found again, or that's confirmed twice.
test "the service agrees with the model as mail moves under its slips" (
  found: [TrueFind; 3],
  strays: [DrawnStray; 2],
  rejected: [Pick; 2],
) with scenarios {
  set_time_limit(120s)
  with_server(() => {
    var trial = Trial.new()
    manifest = "{model.letter} {model.letter_miscopy} {model.smudge}"
    trial.send(Mail { branch: :rampur, sent: 0, seen: 1, manifest, found: "" })
    trial.send(Mail { branch: :tikri, sent: 3, seen: 4, manifest: model.smudge, found: "" })
    trial.play([:accept(0), :accept(1)])
    for TrueFind { branch, hours_after_two, is_parcel, pick } in found {
      number = if is_parcel { model.parcel } else { model.letter }
      trial.send(Mail { branch, sent: 0, seen: 2 + hours_after_two, manifest: "", found: number })
      trial.play([:confirm(pick)])
    }

    for stray in strays {
      trial.send(stray.mail())
      trial.expect_agreement()
    }

    trial.play(rejected.map(pick => Step.reject(pick)))
  })
}

// This goes by what really arrived, and not by the model's rule for short records.
test "a slip in a sealed bag's label never makes anything count as seen" (mail: [DrawnSlip; 4])
    with scenarios {
  set_time_limit(120s)
  with_server(() => {
    trial = Trial.new()
    for at, drawn in mail {
      in_sight = sketch.sketched(drawn.mail(is_short: false).found).items()
      unnoticed = drawn.unnoticed()
      reply = trial.post("{at}", unnoticed)
      for number in model.articles + model.bags {
        if trial.suresh.get("/{model.kind_of(number)}s/{number}").status() != 404 {
          expect reply.status() == 201 and in_sight.any(item => item.number == number)
        }
      }

      expect reply.status() == if unnoticed.has_label_in_doubt() { 400 } else { 201 }
      if reply.status() == 201 { _ = decide(trial.suresh, reply.text_at("id"), "rejected") }
    }
  })
}

// At each stop, an office lists the letter or not, and finds it, misses it or miscopies it.
data Stop { branch: Branch, is_listed: Bool, found: Pick, is_late: Bool }

// This goes by what the shortages show, and not by the model's rule for returns.
fn Trial.expect_no_takeover(self) {
  rows = shown_shortages(@suresh)
  for row in rows.filter(row => row.item.return_status is not none) {
    if row.item.turned_up?.office == row.office {
      expect rows.all(other => other.item.turned_up?.office == other.office)
    }
  }
}

// Drawn mail seldom has one article missed by several offices in turn.
test "the service agrees with the model as an article is missed again and again" (
  stops: [Stop; 5],
  rejected: [Pick; 2],
) with scenarios {
  set_time_limit(120s)
  with_server(() => {
    var trial = Trial.new()
    trial.send(Mail { branch: :rampur, sent: 0, seen: 1, manifest: model.letter, found: "" })
    trial.play([:accept(0)])
    for at, Stop { branch, is_listed, found, is_late } in stops {
      written: List<Text> = ["", model.letter, model.letter_miscopy, model.letter]
      manifest: Text = if is_listed { model.letter } else { "" }
      sent = if is_late { at + 1 } else { at }
      trial.send(Mail { branch, sent, seen: sent + 1, manifest, found: written[found] })
      if is_listed { trial.decide(0, "accepted") }
      trial.expect_no_takeover()
      trial.play([:confirm(0)])
      trial.expect_no_takeover()
    }

    for pick in rejected {
      trial.play([:reject(pick)])
      trial.expect_no_takeover()
    }
  })
}

// Drawn mail seldom lists what an earlier record had found out of its place.
test "the service agrees with the model when a manifest is checked a second time" (
  mail: [DrawnMail; 2],
  other: Branch,
  sent: Pick,
) with scenarios {
  set_time_limit(120s)
  with_server(() => {
    var trial = Trial.new()
    for first in mail.map(drawn => drawn.mail()) {
      trial.send(first)
      for branch in [first.branch, other] {
        trial.send(Mail { branch, sent, seen: 8, manifest: first.manifest, found: "" })
        trial.play([:accept(0)])
      }
    }

    trial.play([:confirm(0), :reject(2)])
  })
}
