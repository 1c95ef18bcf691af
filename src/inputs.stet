// Inputs that several routes take.
import unicode
import server/http
import server/owned

pub type Name = Text
  where 1 <= it.char_count() <= 200, "must have 1 to 200 characters",
    not unicode.trim(it).is_empty(), "can't be blank"

pub type Note = Text where 1 <= it.char_count() <= 2000

// Reads a list's `after` and `limit` from the query string.
pub type Paging = owned.Wanted<100>

// For a list whose rows can each have 20 notes. Its largest page is 24 MB of JSON, which takes
// about all of the default 250 ms to read, and more on a busy machine.
pub const reads_notes = http.Options { cpu: 2s }
