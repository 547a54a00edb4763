// The routes for mail that's on its way back to the office that missed it.
import json { Json }
import server/http { Request, Response, SignedIn }
import server/verbs { Verbs }
import ./access
import ./item { Item, Kind, Number, longest_number, read_number }
import ./location_routes { Place, place_of }
import ./mail_return { Note, Return, ReturnStatus }
import ./office { Office }
import ./reconcile
import ./report_routes { PageSize, invalid }
import ./state { database }

pub fn add_routes(edit router: http.Router<Text>) {
  router.read("GET /returns", list)
  router.write("POST /returns/sent", note_sent)
}

// Another office may see this, so it has nothing of the shortage but the item and where it goes.
data ReturnView {
  kind: Kind,
  number: Number,
  to: Office,
  last_seen: Place,
  status: ReturnStatus,
  sent: Note?,
}

fn view(due: Return) -> ReturnView {
  ReturnView {
    kind: due.loss.item.kind,
    number: due.loss.item.number,
    to: due.loss.heading.office,
    last_seen: place_of(due.last_seen),
    status: due.status(),
    sent: if due.progress is :sent(note) { some(note) } else { none },
  }
}

data Wanted is http.Query {
  office: Office?,
  status: ReturnStatus?,
  from: Text = "",
  limit: PageSize = 50,
}

data ReturnPage is Json { returns: List<ReturnView>, next: Text? }

fn list(caller: SignedIn<Text>, request: Request, wanted: Wanted) -> ReturnPage {
  database.read(request, state => {
    Wanted { office, status, from, limit } = wanted
    page = access.viewer(state, caller.id).returns(state, office, status, from, limit)
    ReturnPage { returns: page.items.map(view), next: page.next }
  })
}

fn read_item(kind: Kind, written: Str) -> Item {
  number = read_number(written)
    else fail invalid("number", "must be 1 to {longest_number} letters or digits")
  Item { kind, number }
}

data WrittenItem { kind: Kind, number: Text }
type SentItems = List<WrittenItem> where 1 <= it.size <= 200
data NewNote is Json { sent_at: Moment, items: SentItems }

fn note_sent(caller: SignedIn<Text>, request: Request, new: NewNote) -> Response {
  database.write(request, caller, (state, tx) => {
    office = access.own_office(state, tx)
    items = Set.of(new.items.map(item => read_item(item.kind, item.number)))
    note = Note { sent_at: new.sent_at, by: access.signature(tx).by }
    reconcile.note_sent(edit state, office, items, note, tx.now)
    http.empty(204)
  })
}
