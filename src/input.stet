// What the routes share in reading a request.
import error
import server/owned

// A list's `after` and `limit`, from the query string.
pub type Paging = owned.Wanted<100>

// Returns a 400 that names the field at fault.
pub fn invalid(field: Str, take reason: error.Sentence) -> error.Error {
  error.with_field(error.bad_request(reason), field)
}
