fn article(number: Str) -> Item { Item { kind: :article, number } }

expect read_number(each("EE123456785IN", " ee 123-456-785 in")) == "EE123456785IN"
expect read_number(each("", " - ", "EE/1", "ईई1", "1".repeat(33))) is none

test "an article's check digit follows UPU S10" {
  // The first is the standard's own example. The next two have remainders of 0 and 1.
  (serial, right) = each(("47312482", 9), ("00000000", 5), ("00000008", 0), ("12345678", 5))
  written = each(0..10)
  expect article("RR{serial}{written}IN").fails_check() == (written != right)
}

test "an article's number fails if it has the wrong shape" {
  number =
    each("E", "EE12345678IN", "EE123456785INN", "3E123456785IN", "EE1234567851N", "EEO00000005IN")
  expect article(number).fails_check()
}

expect not Item { kind: :bag, number: "EBK1234567890" }.fails_check()

test "one slip makes a near match, and the next label on the roll doesn't" {
  listed = article("EE123456785IN")
  slipped =
    each("EE123456185IN", "EE124356785IN", "EE12345785IN", "EE1233456785IN", "FE123456785IN")
  expect listed.is_near(article(slipped))
  expect not listed.is_near(article("EE123456799IN"))
  expect not listed.is_near(listed)
  expect not listed.is_near(Item { kind: :bag, number: slipped })
}

const letters: List<Text> = ["A", "B", "C"]

fn short_numbers() -> List<Text> {
  var all = List<Text>(), longest: List<Text> = [""]
  for _ in 0..4 {
    longest = longest.flat_map(start => letters.map(letter => start + letter))
    all.extend(longest)
  }

  all
}

// Makes every slip, where the code under test looks for one.
fn slips_of(number: Str) -> Set<Text> {
  var slips = Set<Text>()
  for at in 0..=number.size {
    (start, rest) = (number[..at], number[at..])
    for letter in letters {
      slips.add("{start}{letter}{rest}")
      if rest.size >= 1 { slips.add("{start}{letter}{rest[1..]}") }
    }

    if rest.size >= 1 { slips.add("{start}{rest[1..]}") }
    if rest.size >= 2 { slips.add("{start}{rest[1..2]}{rest[..1]}{rest[2..]}") }
  }

  slips
}

test "short numbers are near just when a slip turns one into the other" {
  numbers = short_numbers()
  for a in numbers {
    slips = slips_of(a)
    for b in numbers {
      expect article(a).is_near(article(b)) == (a != b and slips.has(b))
      if slips.has(b) {
        expect article(a).near_keys().any(key => article(b).near_keys().has(key))
      }
    }
  }
}
