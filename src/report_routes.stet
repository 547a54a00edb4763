// The routes for uploading opening records, and for the reports that are made from them.
import error
import format { Flat }
import json { Json }
import server/http { Request, Response, SignedIn }
import server/verbs { Verbs }
import ./access
import ./findings { Findings }
import ./office { Office }
import ./opening_record { OpeningRecord, Reading, may_be_miscopied, read_record }
import ./reconcile
import ./report { Comparison, Heading, Report, ReportStatus, Signature, Verdict }
import ./request_fields { PageSize }
import ./state { database, State }

pub fn add_routes(edit router: http.Router<Text>) {
  router.with(http.Options { max_body: 2 << 20 }, group => group.write("POST /reports", upload))
  router.read("GET /reports", list)
  router.read("GET /reports/:id", show)
  router.write("POST /reports/:id/decision", decide)
}

// A list leaves out the findings.
data ReportView is Json {
  id: Text,
  heading: Flat<Heading>,
  status: ReportStatus,
  uploaded: Signature,
  decided: Signature?,
  findings: Findings? = none,
}

fn summary(id: Str, report: Report) -> ReportView {
  ReportView {
    id,
    heading: Flat(report.heading),
    status: report.status(),
    uploaded: report.uploaded,
    decided: report.decision?.signature,
  }
}

fn in_full(state: State, id: Str, report: Report) -> ReportView {
  ReportView { ..summary(id, report), findings: state.comparison(id).findings }
}

fn upload(caller: SignedIn<Text>, request: Request, record: OpeningRecord) -> Response {
  // Other writers wait for a change, so the record is read and compared before it.
  Reading { comparison, doubt } = read_record(request, record)
  database.write(request, caller, (state, tx) => {
    heading = record.heading_for(access.own_office(state, tx))
    taken = state.reports.find(it => it.reference, (heading.office, heading.reference))
    if taken is some((id, earlier)) and is_repeat(state, id, heading, comparison) {
      return http.json_of(200, in_full(state, id, earlier))
    }

    // This comes after repeats, so that she's never told to correct a record that's stored.
    if doubt is some(labels) { fail may_be_miscopied(labels) }
    if taken is not none { fail reference_taken() }

    id = tx.new_id()
    report = Report { heading, uploaded: access.signature(tx) }
    reconcile.add_report(edit state, id, report, comparison)
    http.json_of(201, in_full(state, id, report))
  })
}

// Whether the record is the stored one, sent again. Findings aren't compared, since an earlier
// build may have given the same mail other ones.
fn is_repeat(state: State, stored_id: Str, heading: Heading, sent: Comparison) -> Bool {
  stored = state.comparison(stored_id)
  state.reports.get(stored_id)?.heading == heading
    and stored.manifest == sent.manifest
    and stored.found == sent.found
}

fn reference_taken() -> error.Error {
  error.conflict("A different record has this reference.", code: "reference_taken")
}

data NewDecision is Json { verdict: Verdict }

fn decide(caller: SignedIn<Text>, request: Request, id: Str, new: NewDecision) -> Response {
  database.write(request, caller, (state, tx) => {
    supervisor = access.supervisor(state, tx)
    report = reconcile.decide(edit state, edit tx, id, new.verdict, supervisor)
    http.json_of(200, in_full(state, id, report))
  })
}

fn show(caller: SignedIn<Text>, request: Request, id: Str) -> ReportView {
  database.read(
    request,
    state => in_full(state, id, access.viewer(state, caller.id).report(state, id)),
  )
}

data Wanted is http.Query {
  office: Office?,
  status: ReportStatus?,
  from: Text = "",
  limit: PageSize = 50,
}

data ReportPage is Json { reports: List<ReportView>, next: Text? }

fn list(caller: SignedIn<Text>, request: Request, wanted: Wanted) -> ReportPage {
  database.read(request, state => {
    office = access.viewer(state, caller.id).scope(wanted.office)
    rows = state.reports
      .all_with_key(it => it.filter, (office else "", wanted.status?.name else ""))
      .reversed()
    page = rows.page(wanted.from, wanted.limit, (id, report) => summary(id, report))
    ReportPage { reports: page.items, next: page.next }
  })
}
