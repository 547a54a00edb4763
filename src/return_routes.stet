// The routes for mail that's on its way back to the office that missed it.
import json { Json }
import server/http { Request, Response, SignedIn }
import server/verbs { Verbs }
import ./access
import ./item { Kind, Number }
import ./listing { WrittenItem }
import ./location_routes { Place, place_of }
import ./mail_return { Note, Reason, Return, ReturnStatus }
import ./office { Office }
import ./reconcile
import ./request_fields { PageSize, item_in }
import ./state { database }

pub fn add_routes(edit router: http.Router<Text>) {
  router.read("GET /returns", list)
  router.write("POST /returns/sent", note_sent)
  router.write("POST /returns/waivers", waive)
}

// Another office may see this, so it has nothing of the shortage but the item and where it goes.
data ReturnView {
  kind: Kind,
  number: Number,
  to: Office,
  last_seen: Place,
  status: ReturnStatus,
  waived: WaiverView?,
  sent: Note?,
}

data WaiverView { reason: Text, by: Text, at: Moment }

fn view(due: Return) -> ReturnView {
  waived: WaiverView? = if due.progress is :waived(waiver) {
    WaiverView { reason: waiver.reason, by: waiver.signature.by, at: waiver.signature.at }
  } else {
    none
  }

  ReturnView {
    kind: due.loss.item.kind,
    number: due.loss.item.number,
    to: due.loss.heading.office,
    last_seen: place_of(due.last_seen),
    status: due.status(),
    waived,
    sent: if due.progress is :sent(note) { some(note) } else { none },
  }
}

data Wanted is http.Query {
  office: Office?,
  status: ReturnStatus?,
  from: Text = "",
  limit: PageSize = 50,
}

data ReturnPage is Json { returns: List<ReturnView>, next: Text? }

fn list(caller: SignedIn<Text>, request: Request, wanted: Wanted) -> ReturnPage {
  database.read(request, state => {
    Wanted { office, status, from, limit } = wanted
    page = access.viewer(state, caller.id).returns(state, office, status, from, limit)
    ReturnPage { returns: page.items.map(view), next: page.next }
  })
}

type SentItems = List<WrittenItem> where 1 <= it.size <= 200
data NewNote is Json { sent_at: Moment, items: SentItems }

fn note_sent(caller: SignedIn<Text>, request: Request, new: NewNote) -> Response {
  database.write(request, caller, (state, tx) => {
    office = access.own_office(state, tx)
    items = Set.of(new.items.map(item => item_in("number", item.kind, item.number)))
    note = Note { sent_at: new.sent_at, by: access.signature(tx).by }
    reconcile.note_sent(edit state, office, items, note, tx.now)
    http.empty(204)
  })
}

data NewWaiver is Json { kind: Kind, number: Text, reason: Reason }

fn waive(caller: SignedIn<Text>, request: Request, new: NewWaiver) -> Response {
  database.write(request, caller, (state, tx) => {
    supervisor = access.supervisor(state, tx)
    reconcile.waive(edit state, item_in("number", new.kind, new.number), new.reason, supervisor)
    http.empty(204)
  })
}
