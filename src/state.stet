// The stored data, and the rules that every change to it follows.
part validity

import server/saved_state { Tx }
import server/store
import ./item { Item, is_slip_on_list }
import ./mail_return { FiledReturn, Loss, Note, Waiver }
import ./office { Office }
import ./report { Comparison, Report }
import ./shortage { Shortage, Sought }
import ./sighting { Sighting }

// The library's role for the admin, who manages the staff and has no post.
pub const admin_role = 1

pub type Post = supervisor | postmaster(Office)

pub type State {
  pub posts: store.Table<Text, Post> = store.Table(),  // by member id
  pub reports: store.Table<Text, Report, store.InMemory, ReportIndexes> = store.Table(),
  pub comparisons: store.Table<Text, Comparison> = store.Table(),  // by report id
  pub sightings: store.Table<SightingKey, Sighting, store.InMemory, SightingIndexes> =
    store.Table(),
  pub shortages: store.Table<Text, Shortage, store.InMemory, ShortageIndexes> = store.Table(),
  pub notes: store.Table<NoteKey, Note> = store.Table(),
  pub waivers: store.Table<WaiverKey, Waiver, store.InMemory, WaiverIndexes> = store.Table(),

  // src/returns.stet works these out from the other tables.
  // An item's leading loss is the one that `outranks` its others, whether or not it's due back.
  pub leading_losses: store.Table<ItemKey, Loss> = store.Table(),
  pub returns: store.Table<ItemKey, FiledReturn, store.InMemory, ReturnIndexes> = store.Table(),
  pub returns_version: Int = 0,  // of the rules that they're worked out by
  // The shortages from this id on were stored before that version, and haven't been caught up yet.
  pub catch_up_from: Text? = "",
}

// Two fields are stored under their earlier names.
pub State is store.Tables {
  leading_losses as "last_losses"
  catch_up_from as "unfollowed_from"
}

pub const database = saved_state.Database<State>.new()

// By kind and number. Every key that has an item in it gets those from `item_key`.
pub type ItemKey = (Text, Text)

pub fn item_key(item: Item) -> ItemKey { (item.kind.name, item.number) }

// By item and report id, so an item's sightings are next to each other.
pub type SightingKey = (Text, Text, Text)

pub fn sighting_key(item: Item, report_id: Str) -> SightingKey {
  (kind, number) = item_key(item)
  (kind, number, report_id)
}

pub spec fn report_id_in(key: SightingKey) -> Text { key.2 }

// What a NoteKey begins with, and so does a key of the sightings' `at_office` index.
pub fn item_at_office(item: Item, office: Office) -> (Text, Text, Text) {
  (kind, number) = item_key(item)
  (kind, number, office)
}

// By item, office and `sent_at`.
pub type NoteKey = (Text, Text, Text, Moment)

pub fn note_key(item: Item, office: Office, sent_at: Moment) -> NoteKey {
  (kind, number) = item_key(item)
  (kind, number, office, sent_at)
}

pub fn office_in(key: NoteKey) -> Text { key.2 }

// By shortage id and item.
pub type WaiverKey = (Text, Text, Text)

pub fn waiver_key(loss: Loss) -> WaiverKey {
  (kind, number) = item_key(loss.item)
  (loss.shortage_id, kind, number)
}

pub fn State.comparison(self, report_id: Str) -> Comparison {
  @comparisons.get(report_id) else panic("every report has a comparison")
}

pub fn State.is_on_manifest(self, item: Item, report_id: Str) -> Bool {
  @comparisons.read(report_id, record => record.manifest.lines.any(line => line.item == item))
    else panic("every report has a comparison")
}

// A shortage may be large, so this reads it without making a copy.
pub fn State.read_shortage<T: Owned>(self, id: Str, look: fn(Shortage) -> T) -> T {
  @shortages.read(id, look) else panic("a shortage is never removed")
}

// The ids of the shortages that have a line for any of these items.
pub fn State.shortages_of(self, items: [Item]) -> List<Text> {
  claim every id: Text {
    if @shortages.row(id) is some(shortage) {
      every line in shortage.lines {
        if items.has(line.listed.item()) { result.has(id) }
      }
    }
  }

  var ids = Set<Text>()
  for done, item in items {
    invariant every id: Text {
      if @shortages.row(id) is some(shortage) {
        every line in shortage.lines {
          if items[..done].has(line.listed.item()) { ids.has(id) }
        }
      }
    }

    with_item = @shortages.all_with_key(it => it.item, item_key(item)).keys()
    prove every id: Text {
      if @shortages.row(id) is some(shortage) {
        every line in shortage.lines {
          if line.listed.item() == item { with_item.has(id) }
        }
      }
    }

    ids.extend(with_item)
  }

  ids.keys()
}

pub fn State.sightings_of(self, item: Item) -> List<Sighting> {
  claim if @has_true_keys() {
    every sighting in result { sighting.item == item and @holds(sighting) }
  }

  claim every report_id: Text {
    if @sightings.row(sighting_key(item, report_id)) is some(sighting) { result.has(sighting) }
  }

  @sightings.all().under(item_key(item)).values()
}

pub data SightingIndexes {
  report: store.Index<Text>,
  extra_near: store.Index<(Text, Text, Moment)>,  // by kind, near key and observation time
  rank: store.Index<(Text, Text, Moment, Text, Text)>,  // by item, and then `Sighting.rank`
  at_office: store.Index<(Text, Text, Text, Moment)>,  // by item, office and observation time
  link: store.Index<ItemKey>,  // by both its numbers, if it's a link (src/slips.stet)
}

pub SightingIndexes is store.Indexes<SightingKey, Sighting> {
  fn add_keys(edit self, _key: SightingKey, sighting: Sighting) {
    claim every id: Text {
      @report.has(id) == ((old @report).has(id) or id == sighting.report_id)
    }

    claim sighting.basis is :extra or identical(@extra_near, old @extra_near)
    claim is_slip_on_list(sighting.item, sighting.found_as()) or identical(@link, old @link)
    claim if is_slip_on_list(sighting.item, sighting.found_as()) {
      @link.has(item_key(sighting.item)) and @link.has(item_key(sighting.found_as()))
    }

    item = sighting.item
    (kind, number) = item_key(item)
    (observed_at, office, reference) = sighting.rank()
    @report.add(sighting.report_id)
    @rank.add((kind, number, observed_at, office, reference))
    @at_office.add((kind, number, office, observed_at))

    if is_slip_on_list(item, sighting.found_as()) {
      @link.add(item_key(item))
      @link.add(item_key(sighting.found_as()))
    }

    if sighting.basis is :extra {
      for near_key in item.near_keys() { @extra_near.add((kind, near_key, observed_at)) }
    }
  }
}

// A list can be narrowed by office and by status. In this index, "" stands for any.
pub type Filter = store.Index<(Text, Text)>

fn add_filters(edit filter: Filter, office: Str, status: Str) {
  filter.add((office, status))
  filter.add((office, ""))
  filter.add(("", status))
  filter.add(("", ""))
}

pub data ReportIndexes { reference: store.Index<(Text, Text)>, filter: Filter }

pub ReportIndexes is store.Indexes<Text, Report> {
  fn add_keys(edit self, _id: Text, report: Report) {
    @reference.add_unique((report.heading.office, report.heading.reference))
    add_filters(edit @filter, report.heading.office, report.status().name)
  }
}

pub data ShortageIndexes { item: store.Index<ItemKey>, filter: Filter }

pub ShortageIndexes is store.Indexes<Text, Shortage> {
  fn add_keys(edit self, _id: Text, shortage: Shortage) {
    claim every line in shortage.lines { @item.has(item_key(line.listed.item())) }

    for line in shortage.lines { @item.add(item_key(line.listed.item())) }
    add_filters(edit @filter, shortage.heading.office, shortage.status().name)
  }
}

// By the item of its sighting, which may be the true number of the one that's waived.
pub data WaiverIndexes { seen_as: store.Index<ItemKey> }

pub WaiverIndexes is store.Indexes<WaiverKey, Waiver> {
  fn add_keys(edit self, _key: WaiverKey, waiver: Waiver) {
    @seen_as.add(item_key(waiver.last_seen.item))
  }
}

// By an office and a status, as in a Filter, and then by when the item turned up.
pub data ReturnIndexes { filter: store.Index<(Text, Text, Moment)> }

pub ReturnIndexes is store.Indexes<ItemKey, FiledReturn> {
  fn add_keys(edit self, _item: ItemKey, filed: FiledReturn) {
    var offices: List<Text> = ["", filed.loss.heading.office]
    if filed.status is not :home { offices.push_unique(filed.last_office) }
    for office in offices {
      @filter.add((office, filed.status.name, filed.turned_up_at))
      @filter.add((office, "", filed.turned_up_at))
    }
  }
}

fn State.is_on_record(self, key: SightingKey, sighting: Sighting) -> Bool {
  report = @reports.get(sighting.report_id) else return false
  key == sighting_key(sighting.item, sighting.report_id)
    and report.status() is not :rejected
    and report.heading == sighting.heading
    and @comparisons.read(sighting.report_id, record => sighting.is_among(record.found)) == true
}

fn uses_up_an_extra(before: State, after: State, confirmed: Sighting) -> Bool {
  extra_key = sighting_key(confirmed.found_as(), confirmed.report_id)
  confirmed.found_as().is_near(confirmed.item)
    and before.sightings.get(extra_key)?.basis == :extra
    and after.sightings.get(extra_key)?.basis != :extra
}

fn State.has_confirmed(self, extra: Sighting) -> Bool {
  @sightings
    .all_with_key(it => it.report, extra.report_id)
    .values()
    .any(other => other.basis is :confirmed(_) and other.found_as() == extra.item)
}

pub State is saved_state.Stored {
  keeps_members = true

  fn rules(before: State, after: State, edit tx: Tx) {
    // A new table won't compile until it's listed here.
    State {
      posts,
      reports,
      comparisons,
      sightings,
      shortages,
      notes,
      waivers,
      leading_losses: _,
      returns: _,
      returns_version: _,
      catch_up_from: _,
    } = after

    by_admin = posts.all_changes(before.posts, (_, _, _) => tx.role >= admin_role)
    kept_by_admin = tx.keeps_rule("only the admin gives or takes away a post", by_admin)
    proved require kept_by_admin

    by_postmaster = reports.all_new_values(
      before.reports,
      report => report.heading.office,
      office => before.posts.get(tx.user_id) == :postmaster(office),
    )
    kept_by_postmaster =
      tx.keeps_rule("only an office's postmaster uploads its records", by_postmaster)
    proved require kept_by_postmaster

    records_fixed = comparisons.all_old_rows(before.comparisons, _ => false)
      and reports.all_changes(
        before.reports,
        (_, was, now) => was is none
          or (was?.heading == now?.heading and was?.uploaded == now?.uploaded),
      )
    kept_records_fixed =
      tx.keeps_rule("an opening record is never changed or removed", records_fixed)
    proved require kept_records_fixed

    is_supervisor = before.posts.get(tx.user_id) == :supervisor
    decided_once = reports.all_changes(before.reports, (_, was, now) => {
      now?.decision == was?.decision or (is_supervisor and was?.decision is none)
    })

    kept_decided_once =
      tx.keeps_rule("only a supervisor decides a report, and only once", decided_once)
    proved require kept_decided_once

    from_accepted = shortages.all_changes(before.shortages, (_, _, now) => {
      now is some(shortage) and reports.get(shortage.report_id)?.status() == :accepted
    })

    tx.guard_rule("a shortage comes from an accepted report, and is never removed", from_accepted)

    same_loss = shortages.all_changes(before.shortages, (_, was, now) => {
      if (was, now) is (some(earlier), some(later)) { later.is_same_loss(earlier) } else { true }
    })

    tx.guard_rule("a shortage keeps its office and all its lines", same_loss)

    by_supervisor = is_supervisor or sightings.all_changes(before.sightings, (_, was, now) => {
      was is none and now?.basis is some(:listed | :extra)
    })

    kept_by_supervisor =
      tx.keeps_rule("only a supervisor confirms or withdraws a sighting", by_supervisor)
    proved require kept_by_supervisor

    on_record = sightings.all_changes(before.sightings, (key, _, now) => {
      if now is some(sighting) { after.is_on_record(key, sighting) } else { true }
    })

    tx.guard_rule("a sighting is of what its record found, there and then", on_record)

    from_extra = sightings.all_changes(before.sightings, (_, was, now) => match (was, now) {
      (none, some(added)) if added.basis is :confirmed(_) => uses_up_an_extra(before, after, added)
      (none, some(added)) => not before.reports.has(added.report_id)
      else => true
    })

    tx.guard_rule(
      "a sighting comes with its upload, or uses up an extra that's one slip away",
      from_extra,
    )

    still_stands = sightings.all_changes(before.sightings, (_, was, now) => {
      earlier = was else return true
      reports.get(earlier.report_id)?.status() == :rejected
        or (earlier.basis is :extra
          and now?.basis is none | some(:miscopied_on_list)
          and after.has_confirmed(earlier))
    })

    tx.guard_rule(
      "a sighting stands until it's rejected, or confirmed as another number",
      still_stands,
    )

    noted_by_postmaster = notes.all_changes(before.notes, (key, was, _) => {
      was is none
        and before.posts.get(tx.user_id) is some(:postmaster(own))
        and own == office_in(key)
    })

    kept_noted_by_postmaster = tx.keeps_rule(
      "only an office's postmaster notes what it sent, and a note is final",
      noted_by_postmaster,
    )
    proved require kept_noted_by_postmaster

    waived_by_supervisor = is_supervisor or waivers.all_changes(before.waivers, (_, _, _) => false)
    kept_waived_by_supervisor =
      tx.keeps_rule("only a supervisor waives a return", waived_by_supervisor)
    proved require kept_waived_by_supervisor

    // The rules that use `guard_rule` are proved here, since their proofs need valid tables.
    if not tx.skips_proof {
      proved require if before.is_valid() { after.is_valid() }
      proved require if before.is_valid() { from_accepted }
      proved require if before.is_valid() { same_loss }
      proved require if before.is_valid() { on_record }
      proved require if before.is_valid() { from_extra }
      proved require if before.is_valid() { still_stands }
    }
  }
}
