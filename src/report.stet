// An opening record, and the discrepancy report that's made from it.
import json { Json }
import ./findings { Findings }
import ./listing { Listing }
import ./office { Office }

// The office's own name for an opening record. It's chosen offline, and lets an upload be repeated.
pub type Reference = Text where 1 <= it.size <= 100

// `dispatched_at` is the time on the manifest, and `observed_at` is when the mail was checked.
pub data Heading is Json {
  office: Office,
  reference: Reference,
  dispatched_at: Moment,
  observed_at: Moment,
} where dispatched_at < observed_at

// A time in the future would outrank every true sighting, but a phone's clock may run a little
// fast.
pub const clock_tolerance = 5m

// Records of the same time go by office and reference, so the order of uploads never matters.
pub fn Heading.rank(self) -> (Moment, Text, Text) { (@observed_at, @office, @reference) }

// It holds a name and not a member's id, so that it outlasts the account.
pub data Signature is Json { by: Text, at: Moment }

pub type Verdict = accepted | rejected
pub data Decision { verdict: Verdict, signature: Signature }

pub data Report { heading: Heading, uploaded: Signature, decision: Decision? = none }

pub type ReportStatus = pending | accepted | rejected

pub fn Report.status(self) -> ReportStatus {
  match @decision?.verdict {
    none => :pending
    some(:accepted) => :accepted
    some(:rejected) => :rejected
  }
}

// The large part of a report, which never changes.
pub data Comparison { manifest: Listing, found: Listing, findings: Findings }
