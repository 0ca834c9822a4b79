// Inputs that several routes take.
import error
import server/owned

pub type Name = Text
  where 1 <= it.char_count() <= 200 and not it.is_blank(),
    "must have 1 to 200 characters, and not be blank"

// A list's `after` and `limit`, from the query string.
pub type Paging = owned.Wanted<100>

// A 400 that names the field at fault.
pub fn refusal(field: Str, reason: error.Sentence) -> error.Error {
  error.with_field(error.bad_request(reason), field)
}

pub fn zone_refusal() -> error.Error {
  refusal("zone", "must be the time zone of a place, such as Asia/Shanghai")
}
