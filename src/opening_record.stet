// Reads an opening record as a postmaster sends it, and refuses one that can't be right.
import error
import json { Json }
import server/http { Request }
import ./findings { compare }
import ./item { longest_number, read_number }
import ./listing { Entry, Listing, ListingError, WrittenItem, max_items, max_nesting }
import ./office { Office }
import ./report { Comparison, Heading, Reference, clock_tolerance }
import ./request_fields { invalid, unreadable_number }
import ./short_record { LabelInDoubt, NotFoundError, label_in_doubt, write_out }

pub data OpeningRecord is Json {
  reference: Reference,
  dispatched_at: Moment,
  observed_at: Moment,
  manifest: List<Entry>,
  found: List<Entry>,
  rest_as_listed: Bool = false,
  not_found: List<WrittenItem> = [],
}

// A doubt refuses the record too, but only once it's known not to be a repeat.
pub data Reading { comparison: Comparison, doubt: LabelInDoubt? }

pub fn read_record(request: Request, record: OpeningRecord) -> Reading {
  check_times(record, Clock.now())
  manifest = read_listing("manifest", record.manifest)
  written = read_listing("found", record.found)
  found = read_found(record, manifest, written)
  findings = request.compute(() => compare(manifest, found))

  // In a full record she wrote every bag herself, so none is only taken as opened.
  doubt = if record.rest_as_listed {
    request.compute(() => label_in_doubt(manifest, written, found))
  } else {
    none
  }

  Reading { comparison: Comparison { manifest, found, findings }, doubt }
}

// Call this after `read_record`, which checks the times.
pub fn OpeningRecord.heading_for(self, office: Office) -> Heading {
  Heading {
    office,
    reference: @reference,
    dispatched_at: @dispatched_at,
    observed_at: @observed_at,
  }
}

fn check_times(record: OpeningRecord, now: Moment) {
  error.check(record.dispatched_at < record.observed_at, "observed_at must be after dispatched_at")
  error.check(record.observed_at <= now + clock_tolerance, "observed_at is in the future")
}

fn read_found(record: OpeningRecord, manifest: Listing, written: Listing) -> Listing {
  // Nothing in `not_found` counts as found, whether or not the record is short.
  claim if succeeds {
    every named in record.not_found {
      every line in result.lines {
        line.item.kind != named.kind or read_number(named.number) != line.item.number
      }
    }
  }

  if not record.rest_as_listed {
    if not record.not_found.is_empty() { fail invalid("not_found", "needs rest_as_listed") }
    return written
  }

  not_found = record.not_found.map(named => named.item()) catch problem {
    fail refusal("not_found", problem)
  }

  write_out(manifest, written, not_found) catch problem {
    fail match problem {
      NotFoundError(:unlisted(number)) => invalid("not_found.{number}", "isn't on the manifest")
      NotFoundError(:also_found(number)) => invalid("not_found.{number}", "is also in found")
      NotFoundError(:repeated(number)) => invalid("not_found.{number}", "is there twice")
      ListingError(over_limit) => refusal("found", over_limit)
    }
  }
}

pub fn may_be_miscopied(labels: LabelInDoubt) -> error.Error {
  // A Number has only letters and digits, so it's safe in a message.
  reason = error.any_text(
    "may be a slip for {labels.listed}. Correct it, or put that bag in found or not_found"
  )
  invalid("found.{labels.sealed}", reason)
}

fn read_listing(field: Str, entries: [Entry]) -> Listing {
  Listing.from_entries(entries) catch problem { fail refusal(field, problem) }
}

fn refusal(field: Str, problem: ListingError) -> error.Error {
  match problem {
    :unreadable(written) => unreadable_number("{field}.{written.first_bytes(longest_number)}")
    :repeated(number) => invalid("{field}.{number}", "is there twice")
    :too_many => invalid(field, "has over {max_items} items")
    :too_deep => invalid(field, "is over {max_nesting} bags deep")
  }
}
