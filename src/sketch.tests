// A short way for tests to write nested mail. In "B1( A1 B2# )", the opened bag B1 holds the
// article A1 and the unopened bag B2.
import json
import ./listing { Entry, Label, Listing, OpenedBag }

pub fn entries(sketch: Str) -> List<Entry> {
  var words = sketch.words().map(word => "{word}").reversed()
  take_entries(edit words)
}

fn take_entries(edit words: List<Text>) -> List<Entry> {
  var taken = List<Entry>()
  while words.pop() is some(word) and word != ")" {
    if word.strip_suffix("(") is some(number) {
      taken.push(:bag(OpenedBag { number, contents: take_entries(edit words) }))
    } else if word.strip_suffix("#") is some(number) {
      taken.push(:unopened_bag(Label { number }))
    } else {
      taken.push(:article(Label { number: word }))
    }
  }

  taken
}

pub fn sketched(sketch: Str) -> Listing { Listing.from_entries(entries(sketch)) }

pub fn as_json(sketch: Str) -> Text {
  json.encode_deep(entries(sketch)) catch _ { panic("the sketch is too deep") }
}

// Generated mail has few numbers, so that a manifest and what's found often overlap.
pub type Digit = Int where 0 <= it <= 3
pub type Stroke = article(Digit) | open(Digit) | unopened(Digit) | close

pub fn drawn(strokes: [Stroke]) -> Text {
  var words = List<Text>(), used = Set<Text>(), depth = 0
  for stroke in strokes {
    (number, mark, step) = match stroke {
      :article(digit) => ("A{digit}{digit}", "", 0)
      :open(digit) => ("B{digit}{digit}", "(", 1)
      :unopened(digit) => ("B{digit}{digit}", "#", 0)
      :close => ("", ")", -1)
    }

    if used.has(number) or depth + step < 0 { continue }
    if stroke is not :close { used.add(number) }
    depth += step
    words.push("{number}{mark}")
  }

  words.join(" ")
}
