// What makes two submissions the same course.
import sha256
import unicode

// Each stored key has the version that made it. Raise this with any change to how keys are made.
pub const key_version = 1

// Returns a key that's the same for one provider's course, however it's typed.
pub fn key(provider: Str, code: Str) -> List<u8> {
  // Neither part has a space left in it, so no two pairs join into the same text.
  copy sha256.sha256("{plain_spelling(provider)} {plain_spelling(code)}")[..]
}

// Leaves out case, invisible characters and separators. A separator between two digits still
// counts, since 1.11 and 11.1 are different courses.
fn plain_spelling(typed: Str) -> Text {
  var plain = "", is_after_digit = false, is_after_separator = false
  for c in unicode.name_key(unicode.nfkc(typed)).chars {
    if unicode.is_default_ignorable(c) { continue }
    if is_separator(c) {
      is_after_separator = true
      continue
    }

    if is_after_digit and is_after_separator and unicode.is_digit(c) { plain.push('-') }
    plain.push_char(c)
    is_after_digit = unicode.is_digit(c)
    is_after_separator = false
  }

  plain
}

// The range has Unicode's hyphens and dashes.
fn is_separator(c: Char) -> Bool {
  c.is_space() or c is '-' | '_' | '.' | ',' | ':' | '/' | '\u{2010}'..='\u{2015}'
}
