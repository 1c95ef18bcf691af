// A helper for the tests that try whole classes of characters.
import unicode

// Returns every character that has this Unicode property.
pub fn chars_that_are(property: Str) -> List<Char> {
  ranges = unicode.property_ranges(property) else panic("that's a property")
  var chars = List<Char>()
  for range in ranges.chunks(2) {
    for code in range[0]..=range[1] { chars.push(Char.of(u32(code)) else continue) }
  }

  chars
}
