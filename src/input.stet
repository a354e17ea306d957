// What the routes share in reading a request.
import error
import format
import url
import server/http
import server/owned

// A list's `after` and `limit`, from the query string.
pub type Paging = owned.Wanted<100>

// A call's problem, or a visit's or a repair's notes.
pub type FreeText = Text where it.char_count() <= 2000

// Returns a 400 that names the field at fault.
pub fn invalid(field: Str, take reason: error.Sentence) -> error.Error {
  error.with_field(error.bad_request(reason), field)
}

const earliest_time: Moment = Moment.from_seconds(946_684_800)
expect "{earliest_time}".starts_with("2000-01-01T00:00:00")

// Checks a time that's being entered. A visit's also can't be before its `called_at`.
//
// A year such as 0026 would put a visit out of order, and hide a callback. A record may already
// have such a time, and a correction that leaves it as it's `stored` is allowed.
pub fn check_time(
  field: Str,
  time: Moment,
  now: Moment,
  stored: Moment? = none,
  called_at: Moment? = none,
) {
  claim succeeds
    == ((time >= earliest_time or stored == time)
      and (called_at is not some(call) or call <= time)
      and time <= now)

  if time < earliest_time and stored != time {
    fail invalid(field, "can't be before the year 2000")
  }

  if called_at is some(call) and time < call { fail invalid(field, "can't be before the call") }
  if time > now { fail invalid(field, "can't be in the future") }
}

// A handler that takes this refuses any query parameter that isn't a field of A or B. The library
// would ignore it, so a mistyped filter would select everything.
pub type QueryOnly<A, B> {}

// The B of a handler that reads its query into one record.
pub data NoMore {}
pub NoMore is http.Query

pub QueryOnly<A: http.Query, B: http.Query> is http.Input {
  source = :request

  fn read(request: http.Request, _name: Str) -> QueryOnly<A, B> {
    (_, query) = request.target().cut('?')
    for given in url.parse_query(query else "") {
      if not fields_of<A>.has(given.name) and not fields_of<B>.has(given.name) {
        fail invalid(given.name, "isn't a parameter of this route")
      }
    }

    QueryOnly {}
  }
}

const fields_of<T: http.Query>: List<Str> = format.names_of<T, http.InQuery>()
