// A plain model of the whole service, written from README.md and NOTES.md. It keeps only the
// uploads, the notes and what the supervisor said, and works out everything else afresh. It calls
// none of the rules' code.
import ./listing { Entry }
import ./sketch

// The model knows just these numbers, so it needs no arithmetic on them.
pub const letter = "EE123456785IN"
pub const parcel = "CE123456785IN"
pub const letter_miscopy = "EE124356785IN"
pub const parcel_miscopy = "CE124356785IN"
pub const smudge = "1E123456785IN"  // It may be a slip for the letter or for the parcel.
pub const articles: List<Text> = [letter, letter_miscopy, parcel, parcel_miscopy, smudge]
pub const bags: List<Text> = ["BB1", "BB7", "CC22", "CC23"]

// There's a pair for each way in which two numbers can pass or fail their check digits.
pub fn one_slip_from(number: Str) -> List<Text> {
  pairs: List<(Text, Text)> = [
    (letter, letter_miscopy),
    (parcel, parcel_miscopy),
    (letter, parcel),
    (letter_miscopy, parcel_miscopy),
    (letter, smudge),
    (parcel, smudge),
    ("BB1", "BB7"),
    ("CC22", "CC23"),
  ]

  pairs.filter(pair => pair.0 == number).map(pair => pair.1)
    + pairs.filter(pair => pair.1 == number).map(pair => pair.0)
}

fn fails_check(number: Str) -> Bool { [letter_miscopy, parcel_miscopy, smudge].has(number) }

pub fn kind_of(number: Str) -> Text {
  if bags.has(number) { "bag" } else { "article" }
}

pub type Branch = rampur | sonpur | tikri

// The times are hours, and the two sides are sketches. Only a short record has a `not_found`.
pub data Mail {
  branch: Branch,
  sent: Int,
  seen: Int,
  manifest: Text,
  found: Text,
  not_found: List<Text>? = none,
}

pub data Spot { number: Text, inside: Text?, is_unopened: Bool = false }

fn spots(entries: [Entry], inside: Text? = none) -> List<Spot> {
  entries.flat_map(entry => match entry {
    :bag(bag) => [Spot { number: bag.number, inside }] + spots(bag.contents, bag.number)
    :unopened_bag(label) => [Spot { number: label.number, inside, is_unopened: true }]
    :article(label) => [Spot { number: label.number, inside }]
  })
}

// The record as she would have written it without `rest_as_listed`.
pub fn Mail.in_full(self) -> Mail {
  not_found = @not_found else return self
  own = sketch.entries(@found)
  mentioned = not_found + spots(own).map(spot => spot.number)
  rest = spots(sketch.entries(@manifest)).filter(spot => not mentioned.has(spot.number))
  Mail { ..self, found: sketch_of(spots(own) + rest), not_found: none }
}

// She wrote an unlisted sealed bag, and a bag that's a slip away would be taken as opened.
pub fn Mail.has_label_in_doubt(self) -> Bool {
  (own, listed) = (spots(sketch.entries(@found)), spots(sketch.entries(@manifest)))
  rest = spots(sketch.entries(@in_full().found)).filter(spot => not own.has(spot))
  own
    .filter(spot => spot.is_unopened and listed.all(other => other.number != spot.number))
    .flat_map(spot => one_slip_from(spot.number))
    .any(label => rest.any(spot => spot.number == label and not spot.is_unopened))
}

pub fn sketch_of(all: [Spot], inside: Text? = none) -> Text {
  all
    .filter(spot => spot.inside == inside)
    .map(spot => {
      if not bags.has(spot.number) { return spot.number }
      if spot.is_unopened {
        "{spot.number}#"
      } else {
        "{spot.number}( {sketch_of(all, spot.number)} )"
      }
    })
    .join(" ")
}

pub data Upload {
  id: Text,
  reference: Text,
  mail: Mail,
  listed: List<Spot>,
  found: List<Spot>,
  verdict: Text? = none,
  confirmed_as: Map<Text, Text> = Map(),  // by the number that was found
}

pub fn Upload.new(id: Str, reference: Str, mail: Mail) -> Upload {
  (listed, found) =
    (spots(sketch.entries(mail.manifest)), spots(sketch.entries(mail.in_full().found)))
  Upload { id, reference, mail, listed, found }
}

fn Upload.lists(self, number: Str) -> Bool { @listed.any(spot => spot.number == number) }
fn Upload.has_found(self, number: Str) -> Bool { @found.any(spot => spot.number == number) }

// What went wherever the bag did: all of it, but for what was found and what's inside that.
fn Upload.still_inside(self, bag: Str) -> List<Text> {
  @listed
    .filter(spot => spot.inside == bag and not @has_found(spot.number))
    .flat_map(spot => [spot.number] + @still_inside(spot.number))
}

pub fn Upload.unchecked(self) -> List<Text> {
  @found.filter(spot => spot.is_unopened).flat_map(spot => @still_inside(spot.number))
}

// Each missing item, followed by its contents.
pub fn Upload.missing(self) -> List<List<Text>> {
  @listed
    .filter(spot => not @has_found(spot.number))
    .filter(
      spot => spot.inside is none
        or @found.any(bag => spot.inside == bag.number and not bag.is_unopened)
    )
    .map(spot => [spot.number] + @still_inside(spot.number))
}

// What was found in another bag than its listed one, unless those two are taken as one bag.
pub fn Upload.misplaced(self) -> List<Text> {
  moves = @listed.filter_map(spot => {
    found = try @found.first_where(other => other.number == spot.number)
    if found.inside == spot.inside { none } else { (spot.number, (spot.inside, found.inside)) }
  })

  links = moves.map(move => move.1).filter(((from, to)) => @is_likely_copying_error(from, to))
  same_bags = links.filter(
    link => links.all(other => other == link or (other.0 != link.0 and other.1 != link.1))
  )
  moves.filter(move => not same_bags.has(move.1)).map(move => move.0)
}

fn Upload.is_likely_copying_error(self, listed: Text?, found: Text?) -> Bool {
  (listed, found) is (some(lost), some(extra))
    and @missing().any(numbers => numbers.has(lost))
    and not @lists(extra)
    and one_slip_from(lost).has(extra)
}

// The numbers under which something that was found counts as seen.
fn Upload.counts_as(self, written: Text) -> List<Text> {
  if @verdict == "rejected" { return [] }
  listed_as = @confirmed_as.get(written) else return [written]
  if fails_check(listed_as) and not fails_check(written) {
    [listed_as, written]
  } else {
    [listed_as]
  }
}

pub data Seen { by: Upload, spot: Spot }

// The earliest comes first.
pub fn sightings(uploads: [Upload], number: Str) -> List<Seen> {
  uploads
    .flat_map(by => by.found.map(spot => Seen { by, spot }))
    .filter(seen => seen.by.counts_as(seen.spot.number).has(number))
    .sorted_by(seen => (seen.by.mail.seen, "{seen.by.mail.branch}", seen.by.reference))
}

// A manifest's slip goes with the true number of its latest confirmed sighting.
fn true_number(uploads: [Upload], number: Text) -> Text {
  written = sightings(uploads, number).map(seen => seen.spot.number)
  written.last_where(each => fails_check(number) and not fails_check(each)) else number
}

// The latest sighting under the true number or any of its slips.
pub fn location(uploads: [Upload], number: Text) -> Seen? {
  wanted = true_number(uploads, number)
  all = (articles + bags)
    .sorted_by(each => (each == wanted, each))
    .filter(each => true_number(uploads, each) == wanted)
    .flat_map(each => sightings(uploads, each))
  latest = try all.max_by(seen => (seen.by.mail.seen, "{seen.by.mail.branch}", seen.by.reference))
  in_that_record = all.filter(seen => seen.by.id == latest.by.id)
  in_that_record.first_where(seen => not fails_check(seen.spot.number)) else in_that_record[0]
}

// Whether this upload is late enough to explain a loss, by something that's taken to be `number`.
fn Upload.is_in_time(self, number: Str, missed_by: Upload) -> Bool {
  is_own_stray = @mail.branch == missed_by.mail.branch and @misplaced().has(number)
  may_be_on_its_way = @lists(number) and @id != missed_by.id and not is_own_stray
  @mail.seen > if may_be_on_its_way { missed_by.mail.seen } else { missed_by.mail.sent }
}

pub fn turned_up(uploads: [Upload], missed_by: Upload, number: Str) -> Seen? {
  sightings(uploads, number).first_where(seen => {
    seen.by.is_in_time(seen.by.confirmed_as.get(seen.spot.number) else seen.spot.number, missed_by)
  })
}

// `missed_by` is the upload that missed these numbers.
pub data Loss { missed_by: Upload, numbers: List<Text> }

// The oldest upload's come first.
pub fn losses(uploads: [Upload]) -> List<Loss> {
  uploads
    .filter(missed_by => missed_by.verdict == "accepted")
    .flat_map(missed_by => missed_by.missing().map(numbers => Loss { missed_by, numbers }))
}

pub fn Loss.is_closed(self, uploads: [Upload]) -> Bool {
  @numbers
    .filter(number => @missed_by.still_inside(number).is_empty())
    .all(number => turned_up(uploads, @missed_by, number) is not none)
}

// A missing number, and one that the upload at `finder` wrote, a slip away from it.
pub data Pairing { loss: Loss, listed_as: Text, found_as: Text, finder: Size }

// Most of these aren't near matches, and have to be refused.
pub fn pairings(uploads: [Upload]) -> List<Pairing> {
  var all = List<Pairing>()
  for loss in losses(uploads) {
    for listed_as in loss.numbers {
      for found_as in one_slip_from(listed_as) {
        for finder, upload in uploads {
          if upload.has_found(found_as) { all.push(Pairing { loss, listed_as, found_as, finder }) }
        }
      }
    }
  }

  all
}

pub fn Pairing.is_near_match(self, uploads: [Upload]) -> Bool {
  finder = uploads[@finder]
  is_extra = not finder.lists(@found_as) and not finder.confirmed_as.has(@found_as)
  is_extra
    and finder.verdict != "rejected"
    and finder.is_in_time(@listed_as, @loss.missed_by)
    and not sightings(uploads, @listed_as).any(seen => seen.by.id == finder.id)
    and turned_up(uploads, @loss.missed_by, @listed_as) is none
}

pub fn Pairing.confirmed_in(self, take uploads: List<Upload>) -> List<Upload> {
  uploads[@finder].confirmed_as[@found_as] = @listed_as
  uploads
}

// The losses in which something had turned up before, and hasn't after.
pub fn reopened(before: [Upload], after: [Upload]) -> List<Loss> {
  losses(before).filter(loss => loss.numbers.any(number => {
    turned_up(before, loss.missed_by, number) is not none
      and turned_up(after, loss.missed_by, number) is none
  }))
}

pub data Note { number: Text, branch: Branch, sent_at: Int }

// `seen` is where the item was last seen, with its upload as that stood at the time.
pub data Waiver { report: Text, number: Text, reason: Text, seen: Seen }

pub data Paperwork { notes: List<Note> = [], waivers: List<Waiver> = [] }

fn Waiver.stands(self, uploads: [Upload]) -> Bool {
  now = uploads.first_where(upload => upload.id == @seen.by.id) else panic("an upload is kept")
  written = @seen.spot.number
  @seen.by.counts_as(written).all(number => now.counts_as(written).has(number))
}

pub data Return {
  number: Text,
  missed_by: Upload,
  turned_up: Seen,
  last_seen: Seen,
  status: Text,
  reason: Text? = none,
  sent_at: Int? = none,
}

pub fn return_of(uploads: [Upload], paperwork: Paperwork, number: Text) -> Return? {
  all = losses(uploads).filter(each => each.numbers.has(number))
  owed = all.filter(
    each => turned_up(uploads, each.missed_by, number)?.by.mail.branch != each.missed_by.mail.branch
  )
  choices = if owed.is_empty() { all } else { owed }
  loss = try choices.max_by(
    each => (each.missed_by.mail.seen, "{each.missed_by.mail.branch}", each.missed_by.reference)
  )
  missed_by = loss.missed_by
  first = try turned_up(uploads, missed_by, number)
  if not missed_by.still_inside(number).is_empty() and loss.is_closed(uploads) { return none }

  last_seen = location(uploads, number) else panic("it has turned up")
  held = Return { number, missed_by, turned_up: first, last_seen, status: "held" }
  true_numbers = sightings(uploads, number)
    .filter(seen => fails_check(number) and not fails_check(seen.spot.number))
    .filter(seen => seen.by.mail.seen > missed_by.mail.sent)
    .map(seen => seen.spot.number)
  is_home = (true_numbers + [number])
    .flat_map(each => sightings(uploads, each))
    .any(
      seen => seen.by.mail.branch == missed_by.mail.branch
        and seen.by.mail.seen >= first.by.mail.seen
    )
  if is_home { return Return { ..held, status: "home" } }

  for waiver in paperwork.waivers {
    if waiver.report == missed_by.id and waiver.number == number and waiver.stands(uploads) {
      return Return { ..held, status: "waived", reason: waiver.reason }
    }
  }

  sent_at = paperwork.notes
    .filter(note => note.number == number and note.branch == last_seen.by.mail.branch)
    .map(note => note.sent_at)
    .filter(hour => hour >= last_seen.by.mail.seen)
    .min()
  if sent_at is none { held } else { Return { ..held, status: "sent", sent_at } }
}

pub fn returns(uploads: [Upload], paperwork: Paperwork) -> List<Return> {
  (articles + bags).filter_map(number => return_of(uploads, paperwork, number))
}

pub fn Return.is_shown_to(self, branch: Branch) -> Bool {
  @missed_by.mail.branch == branch or (@last_seen.by.mail.branch == branch and @status != "home")
}
