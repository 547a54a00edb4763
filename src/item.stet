// Bags and articles, and what their numbers say: whether a check digit is right, and whether one
// number could be a miscopy of another.
import json { Json }

pub type Kind = bag | article

// A number as someone wrote it down. It needn't be a real one, since a miscopied number has to be
// reported and not refused.
pub type Number = Text where is_number(it)

pub const longest_number = 32

fn is_number(text: Str) -> Bool {
  1 <= text.size <= longest_number and text.bytes.all(byte => byte is 'A'..='Z' | '0'..='9')
}

// Labels print a number in groups, as in "EE 123 456 785 IN".
pub fn read_number(written: Str) -> Number? {
  Number.of(written.replace(" ", "").replace("-", "").upper_ascii())
}

pub data Item is Json { kind: Kind, number: Number }

// Only articles have a check digit. One whose number isn't shaped like UPU S10 fails too.
pub fn Item.fails_check(self) -> Bool { @kind is :article and not is_s10(@number.bytes) }

// Of two numbers for one item, the manifest's is taken to be right, unless the check digits say
// that the slip is there.
pub fn is_slip_on_list(listed: Item, found: Item) -> Bool {
  listed.fails_check() and not found.fails_check()
}

// Two letters, eight digits of serial number, the check digit, and two letters for the country.
fn is_s10(number: [u8]) -> Bool {
  number.size == 13
    and number[..2].all(byte => byte.is_letter())
    and number[2..11].all(byte => byte.is_digit())
    and number[11..].all(byte => byte.is_letter())
    and digit(number[10]) == check_digit(number[2..10])
}

fn digit(byte: u8) -> Int { Int(byte) - Int('0') }

const weights = [8, 6, 4, 2, 3, 5, 9, 7]

fn check_digit(serial: [u8]) -> Int {
  require serial.size == weights.size

  var sum = 0
  for at, weight in weights { sum += weight * digit(serial[at]) }
  match sum % 11 {
    0 => 5
    1 => 0
    remainder => 11 - remainder
  }
}

// Whether one slip of the pen turns one item's number into the other's: a wrong character, a
// dropped or added one, or two neighbors swapped.
pub fn Item.is_near(self, other: Item) -> Bool {
  @kind == other.kind and is_one_slip_apart(@number.bytes, other.number.bytes)
}

fn is_one_slip_apart(first: [u8], second: [u8]) -> Bool {
  var same = 0
  while same < first.size and same < second.size and first[same] == second[same] { same += 1 }

  (a, b) = (first[same..], second[same..])
  if a.size > b.size { return a[1..] == b }
  if a.size < b.size { return a == b[1..] }
  if a.is_empty() { return false }
  a[1..] == b[1..] or (a[0] == b[1] and a[1] == b[0] and a[2..] == b[2..])
}

// The number, and each way of dropping one character from it. Two items that are near each other
// share one of these, so an index of them finds near matches without a scan.
pub fn Item.near_keys(self) -> List<Text> {
  var keys: List<Text> = [@number]
  for at in 0..@number.size { keys.push(@number[..at] + @number[at + 1..]) }
  keys.dedup()
  keys
}
