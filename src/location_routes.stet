// The routes that say where a bag or an article was last seen. Anyone with a post may ask.
import error
import json { Json }
import server/http { Request, SignedIn }
import server/verbs { Verbs }
import ./access
import ./item { Item, Kind, Number, read_number }
import ./locations
import ./office { Office }
import ./sighting { Confirmation, Sighting }
import ./state { database }

pub fn add_routes(edit router: http.Router<Text>) {
  router.read("GET /articles/:number", (caller: SignedIn<Text>, request: Request, number: Str) => {
    locate(caller, request, :article, number)
  })

  router.read("GET /bags/:number", (caller: SignedIn<Text>, request: Request, number: Str) => {
    locate(caller, request, :bag, number)
  })
}

pub data Place is Json {
  office: Office,
  observed_at: Moment,
  inside: Number?,
  report: Text,
  confirmed: Confirmation?,
}

pub fn place_of(sighting: Sighting) -> Place {
  Sighting { heading, inside, report_id, .. } = sighting
  confirmed = if sighting.basis is :confirmed(confirmation) { some(confirmation) } else { none }
  Place {
    office: heading.office,
    observed_at: heading.observed_at,
    inside,
    report: report_id,
    confirmed,
  }
}

data Location is Json { kind: Kind, number: Number, last_seen: Place }

fn locate(caller: SignedIn<Text>, request: Request, kind: Kind, written: Str) -> Location {
  database.read(request, state => {
    _ = access.viewer(state, caller.id)
    number = error.found(read_number(written))
    last =
      locations.last_seen(state, Item { kind, number }) else fail error.new(404, code: "never_seen")
    Location { kind, number, last_seen: place_of(last) }
  })
}
