// The routes for shortages.
import format { Flat }
import json { Json }
import server/http { Request, Response, SignedIn }
import server/verbs { Verbs }
import ./access
import ./item { Kind, Number }
import ./listing { Placed }
import ./location_routes { Place, place_of }
import ./mail_return { ReturnStatus }
import ./near_matches { near_matches_for }
import ./office { Office }
import ./reconcile { NearMatch }
import ./request_fields { PageSize, number_in }
import ./returns { return_of }
import ./shortage { Shortage, ShortageStatus, Sought }
import ./state { database, State }

pub fn add_routes(edit router: http.Router<Text>) {
  router.read("GET /shortages", list)
  router.read("GET /shortages/:id", show)
  router.write("POST /shortages/:id/confirmations", confirm)
}

data ShortageView is Json {
  id: Text,
  report: Text,
  office: Office,
  status: ShortageStatus,
  item: LineView,
  contents: List<LineView>,
}

data LineView {
  listed: Flat<Placed>,
  turned_up: Place?,
  near_matches: List<NearMatchView>,
  may_have_more_near_matches: Bool,
  return_status: ReturnStatus?,
}

LineView is Json { return_status as "return" }

data NearMatchView { found_as: Number, place: Flat<Place> }

fn line_view(state: State, id: Str, shortage: Shortage, line: Sought) -> LineView {
  near = near_matches_for(state, shortage, line)
  near_matches = near.extras.map(extra => NearMatchView {
    found_as: extra.item.number,
    place: Flat(place_of(extra)),
  })

  due = return_of(state, line.listed.item())
  LineView {
    listed: Flat(line.listed),
    turned_up: line.turned_up.map(place_of),
    near_matches,
    may_have_more_near_matches: near.may_be_more,
    return_status: if due?.loss.shortage_id == id { due?.status() } else { none },
  }
}

fn view(state: State, id: Str, shortage: Shortage) -> ShortageView {
  lines = shortage.lines.map(line => line_view(state, id, shortage, line))
  ShortageView {
    id,
    report: shortage.report_id,
    office: shortage.heading.office,
    status: shortage.status(),
    item: lines[0],
    contents: lines[1..],
  }
}

fn show(caller: SignedIn<Text>, request: Request, id: Str) -> ShortageView {
  database.read(
    request,
    state => view(state, id, access.viewer(state, caller.id).shortage(state, id)),
  )
}

data NewConfirmation is Json {
  kind: Kind,
  listed_as: Text,
  found_as: Text,
  report: Text,
  reopen: Bool = false,
}

fn confirm(caller: SignedIn<Text>, request: Request, id: Str, new: NewConfirmation) -> Response {
  near = NearMatch {
    kind: new.kind,
    listed_as: number_in("listed_as", new.listed_as),
    found_as: number_in("found_as", new.found_as),
    report: new.report,
    reopen: new.reopen,
  }

  database.write(request, caller, (state, tx) => {
    supervisor = access.supervisor(state, tx)
    shortage = access.viewer(state, tx.user_id).shortage(state, id)
    reconcile.confirm(edit state, shortage, near, supervisor)
    http.empty(204)
  })
}

data Wanted is http.Query {
  office: Office?,
  status: ShortageStatus?,
  from: Text = "",
  limit: PageSize = 50,
}

data ShortagePage is Json { shortages: List<ShortageView>, next: Text? }

fn list(caller: SignedIn<Text>, request: Request, wanted: Wanted) -> ShortagePage {
  database.read(request, state => {
    office = access.viewer(state, caller.id).scope(wanted.office)
    rows = state.shortages
      .all_with_key(it => it.filter, (office else "", wanted.status?.name else ""))
      .reversed()
    page = rows.page(wanted.from, wanted.limit, (id, shortage) => view(state, id, shortage))
    ShortagePage { shortages: page.items, next: page.next }
  })
}
