// The routes for uploading opening records, and for the reports that are made from them.
import error
import format { Flat }
import json { Json }
import server/http { Request, Response, SignedIn }
import server/verbs { Verbs }
import ./access
import ./findings { Findings, compare }
import ./item { longest_number, read_number }
import ./listing { Entry, Listing, ListingError, WrittenItem, max_items, max_nesting }
import ./office { Office }
import ./reconcile
import ./report {
  Comparison, Heading, Reference, Report, ReportStatus, Signature, Verdict, clock_tolerance,
}
import ./request_fields { PageSize, invalid, unreadable_number }
import ./short_record { LabelInDoubt, NotFoundError, label_in_doubt, write_out }
import ./state { database, State }

pub fn add_routes(edit router: http.Router<Text>) {
  router.with(http.Options { max_body: 2 << 20 }, group => group.write("POST /reports", upload))
  router.read("GET /reports", list)
  router.read("GET /reports/:id", show)
  router.write("POST /reports/:id/decision", decide)
}

// A list leaves out the findings.
data ReportView is Json {
  id: Text,
  heading: Flat<Heading>,
  status: ReportStatus,
  uploaded: Signature,
  decided: Signature?,
  findings: Findings? = none,
}

fn summary(id: Str, report: Report) -> ReportView {
  ReportView {
    id,
    heading: Flat(report.heading),
    status: report.status(),
    uploaded: report.uploaded,
    decided: report.decision?.signature,
  }
}

fn in_full(state: State, id: Str, report: Report) -> ReportView {
  ReportView { ..summary(id, report), findings: state.comparison(id).findings }
}

data OpeningRecord is Json {
  reference: Reference,
  dispatched_at: Moment,
  observed_at: Moment,
  manifest: List<Entry>,
  found: List<Entry>,
  rest_as_listed: Bool = false,
  not_found: List<WrittenItem> = [],
}

fn upload(caller: SignedIn<Text>, request: Request, record: OpeningRecord) -> Response {
  OpeningRecord { reference, dispatched_at, observed_at, .. } = record
  error.check(dispatched_at < observed_at, "observed_at must be after dispatched_at")
  error.check(observed_at <= Clock.now() + clock_tolerance, "observed_at is in the future")
  manifest = read_listing("manifest", record.manifest)
  written = read_listing("found", record.found)
  found = read_found(record, manifest, written)

  // Other writers wait for a change, so the comparison comes before it.
  findings = request.compute(() => compare(manifest, found))
  doubt = request.compute(() => label_in_doubt(manifest, written, found))

  database.write(request, caller, (state, tx) => {
    heading = Heading {
      office: access.own_office(state, tx),
      reference,
      dispatched_at,
      observed_at,
    }

    taken = state.reports.find(it => it.reference, (heading.office, reference))
    if taken is some((id, earlier)) {
      saved = state.comparison(id)
      if earlier.heading == heading and saved.manifest == manifest and saved.found == found {
        return http.json_of(200, in_full(state, id, earlier))
      }
    }

    // This comes after repeats, so that she's never told to correct a record that's stored.
    if doubt is some(labels) { fail may_be_miscopied(labels) }
    if taken is not none {
      fail error.conflict("A different record has this reference.", code: "reference_taken")
    }

    id = tx.new_id()
    report = Report { heading, uploaded: access.signature(tx) }
    reconcile.add_report(edit state, id, report, Comparison { manifest, found, findings })
    http.json_of(201, in_full(state, id, report))
  })
}

fn read_found(record: OpeningRecord, manifest: Listing, written: Listing) -> Listing {
  // Nothing in `not_found` counts as found, whether or not the record is short.
  claim if succeeds {
    every named in record.not_found {
      every line in result.lines {
        line.item.kind != named.kind or read_number(named.number) != line.item.number
      }
    }
  }

  if not record.rest_as_listed {
    if not record.not_found.is_empty() { fail invalid("not_found", "needs rest_as_listed") }
    return written
  }

  not_found = record.not_found.map(named => named.item()) catch problem {
    fail refusal("not_found", problem)
  }

  write_out(manifest, written, not_found) catch problem {
    fail match problem {
      NotFoundError(:unlisted(number)) => invalid("not_found.{number}", "isn't on the manifest")
      NotFoundError(:also_found(number)) => invalid("not_found.{number}", "is also in found")
      NotFoundError(:repeated(number)) => invalid("not_found.{number}", "is there twice")
      ListingError(over_limit) => refusal("found", over_limit)
    }
  }
}

fn may_be_miscopied(labels: LabelInDoubt) -> error.Error {
  // A Number has only letters and digits, so it's safe in a message.
  reason = error.any_text(
    "may be a slip for {labels.listed}. Correct it, or put that bag in found or not_found"
  )
  invalid("found.{labels.sealed}", reason)
}

fn read_listing(field: Str, entries: [Entry]) -> Listing {
  Listing.from_entries(entries) catch problem { fail refusal(field, problem) }
}

fn refusal(field: Str, problem: ListingError) -> error.Error {
  match problem {
    :unreadable(written) => unreadable_number("{field}.{written.first_bytes(longest_number)}")
    :repeated(number) => invalid("{field}.{number}", "is there twice")
    :too_many => invalid(field, "has over {max_items} items")
    :too_deep => invalid(field, "is over {max_nesting} bags deep")
  }
}

data NewDecision is Json { verdict: Verdict }

fn decide(caller: SignedIn<Text>, request: Request, id: Str, new: NewDecision) -> Response {
  database.write(request, caller, (state, tx) => {
    supervisor = access.supervisor(state, tx)
    report = reconcile.decide(edit state, edit tx, id, new.verdict, supervisor)
    http.json_of(200, in_full(state, id, report))
  })
}

fn show(caller: SignedIn<Text>, request: Request, id: Str) -> ReportView {
  database.read(
    request,
    state => in_full(state, id, access.viewer(state, caller.id).report(state, id)),
  )
}

data Wanted is http.Query {
  office: Office?,
  status: ReportStatus?,
  from: Text = "",
  limit: PageSize = 50,
}

data ReportPage is Json { reports: List<ReportView>, next: Text? }

fn list(caller: SignedIn<Text>, request: Request, wanted: Wanted) -> ReportPage {
  database.read(request, state => {
    office = access.viewer(state, caller.id).scope(wanted.office)
    rows = state.reports
      .all_with_key(it => it.filter, (office else "", wanted.status?.name else ""))
      .reversed()
    page = rows.page(wanted.from, wanted.limit, (id, report) => summary(id, report))
    ReportPage { reports: page.items, next: page.next }
  })
}
