// The plain spelling of a course's provider or code, from which its key is made. Raise
// `courses.key_version` with any change to what this gives. Its tests are in courses.tests.
import text_search
import unicode

// Leaves out case, accents, invisible characters and separators. A separator between two digits
// still counts, since 1.11 and 11.1 are different courses.
pub fn plain_spelling(typed: Str) -> Text {
  var plain = "", is_after_digit = false, is_after_separator = false
  for folded in fold(typed).chars {
    if unicode.is_default_ignorable(folded) or is_accent(folded) or is_frame(folded) { continue }
    c = ascii_twin(folded)
    if not is_significant(c) {
      is_after_separator = true
      continue
    }

    if is_after_digit and is_after_separator and c.is_digit() { plain.push('-') }
    plain.push_char(c)
    is_after_digit = c.is_digit()
    is_after_separator = false
  }

  plain
}

// Returns the text in lower case and in plain characters, with any accents that remain split off.
fn fold(typed: Str) -> Text {
  var unmarked = ""
  for c in typed.chars {
    if enclosed_text(c) is some(inside) {
      unmarked.add(inside)
    } else {
      // Normalizing would turn a trademark sign into letters.
      unmarked.push_char(if is_trademark_sign(c) { ' ' } else { c })
    }
  }

  // text_search knows letters like ł and ø, which Unicode doesn't split.
  unicode.nfkd(text_search.fold(unicode.name_key(unicode.nfkc(unmarked))))
}

fn is_trademark_sign(c: Char) -> Bool { c is '™' | '℠' | '\u{1f16a}'..='\u{1f16c}' }

// Returns the letter or the number that `c` shows in a circle or a square, if it's one that
// normalizing leaves alone.
fn enclosed_text(c: Char) -> Text? {
  match c {
    '🅐'..='🅩' => "{Char(u8(Int(c) - Int('🅐')) + 'a')}"
    '🅰'..='🆉' => "{Char(u8(Int(c) - Int('🅰')) + 'a')}"
    '🆥' => "d"
    '⓿' | '🄋' | '🄌' => "0"
    '⓵'..='⓾' => "{Int(c) - Int('⓵') + 1}"
    '❶'..='❿' => "{Int(c) - Int('❶') + 1}"
    '➀'..='➉' => "{Int(c) - Int('➀') + 1}"
    '➊'..='➓' => "{Int(c) - Int('➊') + 1}"
    '🔟' => "10"
    '⓫'..='⓴' => "{Int(c) - Int('⓫') + 11}"
    '㉈'..='㉏' => "{(Int(c) - Int('㉈') + 1) * 10}"
    else => none
  }
}

// These draw a circle, a square or a key around the character before them.
fn is_frame(c: Char) -> Bool { c is '\u{20dd}' | '\u{20de}' | '\u{20e3}' }

// In other scripts, a mark is part of a word's spelling. So are the two that voice a Japanese kana.
fn is_accent(c: Char) -> Bool {
  unicode.category(c) is :nonspacing_mark | :spacing_mark
    and unicode.script(c) is :common | :inherited | :cyrillic | :hebrew | :arabic
    and c is not '\u{3099}' | '\u{309a}'
}

// Everything else is a separator. This lists what counts, because Unicode has hundreds of dashes,
// apostrophes, dots and blanks, and one that was missed would let a course in twice. Some of those
// are modifier letters. The signs tell C, C# and C++ apart.
fn is_significant(c: Char) -> Bool {
  c is '#' | '$' | '%' | '&' | '*' | '+' | '<' | '=' | '>' | '@'
    or unicode.category(c) is :uppercase_letter | :lowercase_letter | :titlecase_letter
      | :other_letter | :nonspacing_mark | :spacing_mark | :decimal_number | :letter_number
      | :other_number | :private_use | :unassigned
}

// Returns the ASCII character that `c` would be taken for, or else `c`. Case has been folded, so a
// Greek or Cyrillic letter goes by how its capital looks.
fn ascii_twin(c: Char) -> Char {
  if unicode.digit_value(c) is some(digit) { return Char(u8(digit) + '0') }

  match c {
    '\u{3b1}' | '\u{430}' => 'a'
    '\u{3b2}' | '\u{432}' => 'b'
    '\u{441}' => 'c'
    '\u{3b5}' | '\u{435}' => 'e'
    '\u{3b7}' | '\u{43d}' => 'h'
    '\u{3b9}' | '\u{456}' | '\u{4cf}' => 'i'
    '\u{3f3}' | '\u{458}' => 'j'
    '\u{3ba}' | '\u{43a}' => 'k'
    '\u{3bc}' | '\u{43c}' => 'm'
    '\u{3bd}' => 'n'
    '\u{3bf}' | '\u{43e}' => 'o'
    '\u{3c1}' | '\u{440}' => 'p'
    '\u{455}' => 's'
    '\u{3c4}' | '\u{442}' => 't'
    '\u{3c7}' | '\u{445}' => 'x'
    '\u{3c5}' | '\u{443}' | '\u{4af}' => 'y'
    '\u{3b6}' => 'z'
    '\u{266f}' => '#'  // the musical sharp
    '\u{2217}' => '*'
    '\u{2795}' => '+'
    else => c
  }
}
