// The routes for shortages.
import format { Flat }
import json { Json }
import server/http { Request, SignedIn }
import server/verbs { Verbs }
import ./access
import ./listing { Placed }
import ./location_routes { Place, place_of }
import ./office { Office }
import ./report_routes { PageSize }
import ./shortage { Shortage, ShortageStatus }
import ./state { database }

pub fn add_routes(edit router: http.Router<Text>) {
  router.read("GET /shortages", list)
  router.read("GET /shortages/:id", show)
}

data ShortageView is Json {
  id: Text,
  report: Text,
  office: Office,
  status: ShortageStatus,
  item: LineView,
  contents: List<LineView>,
}

data LineView { listed: Flat<Placed>, turned_up: Place? }

fn view(id: Str, shortage: Shortage) -> ShortageView {
  lines = shortage.lines.map(line => LineView {
    listed: Flat(line.listed),
    turned_up: line.turned_up.map(place_of),
  })

  ShortageView {
    id,
    report: shortage.report_id,
    office: shortage.heading.office,
    status: shortage.status(),
    item: lines[0],
    contents: lines[1..],
  }
}

fn show(caller: SignedIn<Text>, request: Request, id: Str) -> ShortageView {
  database.read(request, state => view(id, access.viewer(state, caller.id).shortage(state, id)))
}

data Wanted is http.Query {
  office: Office?,
  status: ShortageStatus?,
  from: Text = "",
  limit: PageSize = 50,
}

data ShortagePage is Json { shortages: List<ShortageView>, next: Text? }

fn list(caller: SignedIn<Text>, request: Request, wanted: Wanted) -> ShortagePage {
  database.read(request, state => {
    office = access.viewer(state, caller.id).scope(wanted.office)
    rows = state.shortages
      .all_with_key(it => it.filter, (office else "", wanted.status?.name else ""))
      .reversed()
    page = rows.page(wanted.from, wanted.limit, (id, shortage) => view(id, shortage))
    ShortagePage { shortages: page.items, next: page.next }
  })
}
