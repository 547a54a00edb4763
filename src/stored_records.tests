// Records for the tests that work on a plain State, with no server. Times count from the epoch,
// which is when all their mail was dispatched.
import ./findings { compare }
import ./reconcile
import ./report { Comparison, Heading, Report, Signature }
import ./sketch { sketched }
import ./state { State }

pub fn hour(count: Int) -> Moment { Moment.epoch() + 1h * count }

pub fn heading_of(reference: Str, office: Str, seen: Moment = hour(2)) -> Heading {
  Heading { office, reference, dispatched_at: hour(0), observed_at: seen }
}

// Stores a record whose two sides are sketches. Its id is its reference too.
pub fn upload(
  edit state: State,
  id: Str,
  office: Str,
  manifest: Str,
  found: Str,
  seen: Moment = hour(2),
) {
  uploaded = Signature { by: "someone", at: seen + 1h }
  report = Report { heading: heading_of(id, office, seen), uploaded }
  findings = compare(sketched(manifest), sketched(found))
  comparison = Comparison { manifest: sketched(manifest), found: sketched(found), findings }
  reconcile.add_report(edit state, id, report, comparison)
}
