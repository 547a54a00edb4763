// Generated mail for the model. It draws what happens to each item, since a manifest and a record
// that were drawn apart would seldom have a bag in common.
import ./model { Branch, Mail, Spot, sketch_of }

pub type Pick = Int where 0 <= it <= 3

type Outcome = arrives | lost | miscopied(Pick) | loose | unlisted

// `inside` picks one of the bags that are listed before it, or none.
data DrawnItem { number: Pick, inside: Pick, outcome: Outcome, is_unopened: Bool }

pub data DrawnMail {
  branch: Branch,
  sent: Pick,
  delay: Pick,
  bags: [DrawnItem?; 3],
  articles: [DrawnItem?; 3],
  is_short: Bool,
}

pub fn DrawnMail.mail(self) -> Mail {
  var listed = List<Spot>(), found = List<Spot>(), opened_as = Map<Text, Text>()
  for (number, drawn) in numbered(@bags, model.bags) + numbered(@articles, model.articles) {
    if listed.any(spot => spot.number == number) { continue }
    bags = listed.map(spot => spot.number).filter(bag => model.bags.has(bag)).reversed()
    inside: Text? = bags.get(drawn.inside % (bags.size + 1))
    if drawn.outcome is not :unlisted { listed.push(Spot { number, inside }) }

    slips = model.one_slip_from(number)
    written = if drawn.outcome is :miscopied(slip) { slips[slip % slips.size] } else { number }
    if drawn.outcome is :lost or found.any(spot => spot.number == written) { continue }

    // Nothing is found inside a bag that's lost or unopened.
    found_in: Text? = match inside {
      some(bag) if drawn.outcome is not :loose => opened_as.get(bag) else continue
      else => none
    }

    found.push(Spot { number: written, inside: found_in, is_unopened: drawn.is_unopened })
    if not drawn.is_unopened { opened_as[number] = written }
  }

  full = Mail {
    branch: @branch,
    sent: @sent,
    seen: @sent + 1 + @delay,
    manifest: sketch_of(listed),
    found: sketch_of(found),
  }

  if not @is_short { return full }
  own = found.filter(spot => has_to_be_written(spot, listed, found))
  Mail { ..full, found: sketch_of(own), not_found: not_found(listed, found) }
}

// It differs from the manifest, or holds something that does.
fn has_to_be_written(spot: Spot, listed: [Spot], found: [Spot]) -> Bool {
  not listed.has(spot)
    or found.any(inner => inner.inside == spot.number and has_to_be_written(inner, listed, found))
}

// She needn't name what's in a bag that's lost or unopened.
fn not_found(listed: [Spot], found: [Spot]) -> List<Text> {
  listed
    .filter(spot => found.all(other => other.number != spot.number))
    .filter(
      spot => spot.inside is none
        or found.any(bag => spot.inside == bag.number and not bag.is_unopened)
    )
    .map(spot => spot.number)
}

fn numbered(items: [DrawnItem?], numbers: [Text]) -> List<(Text, DrawnItem)> {
  items.filter_map(item => item.map(drawn => (numbers[drawn.number], drawn)))
}

// A record that finds just the letter. It lists nothing, the letter or another article.
pub data DrawnFind { branch: Branch, hours_before_four: Pick, listed: Pick? }

pub fn DrawnFind.mail(self) -> Mail {
  manifest: Text = if @listed is some(pick) { model.articles[pick] } else { "" }
  Mail { branch: @branch, sent: 0, seen: 4 - @hours_before_four, manifest, found: model.letter }
}

// A record that lists nothing, and finds some of a bag and the articles.
pub data DrawnStray { branch: Branch, hours_after_two: Pick, has_bag: Bool, articles: [Bool; 5] }

pub fn DrawnStray.mail(self) -> Mail {
  var found: Text = if @has_bag { "BB1#" } else { "" }
  for at, is_found in @articles {
    if is_found { found.add(" {model.articles[at]}") }
  }

  Mail { branch: @branch, sent: 0, seen: 2 + @hours_after_two, manifest: "", found }
}

// Mail in which one of the bags was left sealed, and its label miscopied.
pub data DrawnSlip { rest: DrawnMail, at: Pick, number: Pick, inside: Pick }

pub fn DrawnSlip.mail(self, is_short: Bool) -> Mail {
  var drawn = DrawnMail { ..@rest, is_short }
  drawn.bags[@at % 3] = DrawnItem {
    number: @number,
    inside: @inside,
    outcome: :miscopied(0),
    is_unopened: true,
  }

  drawn.mail()
}

// The short record of a postmaster who takes each unlisted sealed label for the listed one.
pub fn DrawnSlip.unnoticed(self) -> Mail {
  short = @mail(is_short: true)
  meant = model.bags
    .filter(label => short.found.contains("{label}#") and not short.manifest.contains(label))
    .flat_map(label => model.one_slip_from(label))
  Mail { ..short, not_found: short.not_found?.filter(number => not meant.has(number)) }
}
