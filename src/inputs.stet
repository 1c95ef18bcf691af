// Inputs that several routes take.
import error
import format
import unicode
import url
import server/http
import server/owned

pub type Name = Text
  where 1 <= it.char_count() <= 200, "must have 1 to 200 characters",
    not unicode.trim(it).is_empty(), "can't be blank"

pub type Note = Text
  where 1 <= it.char_count() <= 2000, "must have 1 to 2000 characters",
    not unicode.trim(it).is_empty(), "can't be blank"

// Reads a list's `after` and `limit` from the query string.
pub type Paging = owned.Wanted<100>

// A list takes this before its other inputs. It refuses any query parameter that isn't in Filter or
// Paging, which the library would ignore.
pub type OnlyKnown<Filter> {}

pub OnlyKnown<Filter: http.Query> is http.Input {
  source = :request
  fn read(request: http.Request, _name: Str) -> OnlyKnown<Filter> {
    query = request.target().cut('?').1 else ""
    for sent in url.parse_query(query) {
      if not query_names<Filter>.has(sent.name) and not query_names<Paging>.has(sent.name) {
        fail error.with_field(
          error.bad_request("isn't a known field", code: "unknown_name"),
          sent.name,
        )
      }
    }

    OnlyKnown {}
  }
}

const query_names<T: http.Query>: List<Str> = format.names_of<T, http.InQuery>()

pub data NoFilter is http.Query {}
