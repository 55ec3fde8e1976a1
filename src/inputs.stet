// Parameters by which a handler refuses what it doesn't take. The library would ignore that, and a
// caller who misspelled an option or sent a month would get what they didn't ask for.
import error
import format
import url
import server/http { Request }

// The query has no options but the fields of T. This goes before the handler's other inputs, so
// that a misspelled option is named, and not the one that's then missing.
pub data Only<T> {}

pub Only<T: http.Query> is http.Input {
  source = :request
  fn read(request: Request, _name: Str) -> Only<T> {
    (_, query) = request.target().cut('?')
    for option in url.parse_query(query else "") {
      if not names_of<T>.has(option.name) {
        fail error.with_field(error.bad_request("isn't an option of this route"), option.name)
      }
    }

    Only {}
  }
}

const names_of<T: http.Query>: List<Str> = format.names_of<T, http.InQuery>()

pub data Nothing is http.Query {}
pub type NoOptions = Only<Nothing>

pub data NoBody {}

pub NoBody is http.Input {
  source = :body
  fn read(request: Request, _name: Str) -> NoBody {
    // `has_body` would also refuse an empty one that's sent in chunks.
    error.check(request.any_sent().body().is_empty(), "This route takes no body.")
    NoBody {}
  }
}
