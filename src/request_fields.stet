// Reads the fields that several routes take, and words their refusals.
import error
import ./item { Item, Kind, Number, longest_number, read_number }

pub type PageSize = Int where 1 <= it <= 200

// A request's field is a Text that's read by this, since a Number would refuse other spellings.
pub fn number_in(field: Str, written: Str) -> Number {
  read_number(written) else fail unreadable_number(field)
}

pub fn item_in(field: Str, kind: Kind, written: Str) -> Item {
  Item { kind, number: number_in(field, written) }
}

pub fn unreadable_number(field: Str) -> error.Error {
  invalid(field, "must be 1 to {longest_number} letters or digits")
}

pub fn invalid(field: Str, reason: error.Sentence) -> error.Error {
  error.with_field(error.bad_request(reason), field)
}
