// The routes for mail that's on its way back to the office that missed it.
import json { Json }
import server/http { Request, SignedIn }
import server/verbs { Verbs }
import ./access
import ./item { Kind, Number }
import ./location_routes { Place, place_of }
import ./mail_return { Return, ReturnStatus }
import ./office { Office }
import ./report_routes { PageSize }
import ./state { database }

pub fn add_routes(edit router: http.Router<Text>) { router.read("GET /returns", list) }

// Another office may see this, so it has nothing of the shortage but the item and where it goes.
data ReturnView { kind: Kind, number: Number, to: Office, last_seen: Place, status: ReturnStatus }

fn view(due: Return) -> ReturnView {
  ReturnView {
    kind: due.loss.item.kind,
    number: due.loss.item.number,
    to: due.loss.heading.office,
    last_seen: place_of(due.last_seen),
    status: due.status,
  }
}

data Wanted is http.Query {
  office: Office?,
  status: ReturnStatus?,
  from: Text = "",
  limit: PageSize = 50,
}

data ReturnPage is Json { returns: List<ReturnView>, next: Text? }

fn list(caller: SignedIn<Text>, request: Request, wanted: Wanted) -> ReturnPage {
  database.read(request, state => {
    Wanted { office, status, from, limit } = wanted
    page = access.viewer(state, caller.id).returns(state, office, status, from, limit)
    ReturnPage { returns: page.items.map(view), next: page.next }
  })
}
