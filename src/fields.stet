// The fields that many requests and replies share, and their bounds.
import error
import json { Json }
import sql { Row }
import unicode
import server/owned

// Reads a list's `after` and `limit` from the query string.
pub type Paging = owned.Wanted<100>

// The reply to a request that adds a row.
pub data Added { id: Int }
pub Added is Json
pub Added is Row

pub type Name = Text where is_written(it, 100), "must have 1 to 100 characters"

fn is_written(text: Str, most: Int) -> Bool {
  not unicode.trim(text).is_empty() and text.char_count() <= most
}

pub fn invalid(field: Str, take reason: error.Sentence) -> error.Error {
  error.with_field(error.bad_request(reason), field)
}
