// A branch office's code, such as "rampur-bo". It has no capitals, so it has only one spelling.
pub type Office = Text where is_code(it), "must be 1 to 64 small letters, digits or hyphens"

fn is_code(text: Str) -> Bool {
  1 <= text.size <= 64 and text.bytes.all(byte => byte is 'a'..='z' | '0'..='9' | '-')
}

expect Office.of("rampur-2") is not none
expect Office.of(each("", "Rampur", "rampur bo", "a".repeat(65))) is none
