// The fields that many requests and replies share, and their bounds.
import error
import json { Json }
import sql { Row }
import unicode
import server/db { Tx }
import server/owned

// Reads a list's `after` and `limit` from the query string.
pub type Paging = owned.Wanted<100>

// The reply to a request that adds a row.
pub data Added { id: Int }
pub Added is Json
pub Added is Row

pub type Name = Text where is_written(it, 100), "must have 1 to 100 characters"
pub type Reason = Text where is_written(it, 1_000), "must have 1 to 1000 characters"

fn is_written(text: Str, most: Int) -> Bool {
  not unicode.trim(text).is_empty() and text.char_count() <= most
}

// Two names, or two units, are the same if they have the same key.
//
// No unique index has this key, since how Postgres folds Ñ depends on its locale, and some names on
// record share one. So before a handler adds a name, it calls `lock_names` and reads those that
// there are.
pub fn name_key(name: Str) -> Text { unicode.name_key(unicode.words(name).join(" ")) }

pub fn lock_names(edit tx: Tx) {
  _ = tx.one<Int>("select 1 from pg_advisory_xact_lock(hashtext(current_schema() || ' names'))")
}

// Names a part, an assembly, a job, a pole or a slip. It has one spelling, so that a slip can't be
// entered twice as "mct-7" and "MCT-7".
pub type Code = Text
  where is_code(it),
    "must be 1 to 40 capital letters, digits, dashes or dots, and begin with a letter or a digit"

fn is_code(text: Str) -> Bool {
  1 <= text.size <= 40
    and text[0] is 'A'..='Z' | '0'..='9'
    and text.bytes.all(byte => byte is 'A'..='Z' | '0'..='9' | '-' | '.')
}

// A whole number of a part's unit.
pub type Quantity = Int where 1 <= it <= 1_000_000

pub type Parts = Map<Code, Quantity> where it.size <= 200, "can have at most 200 parts"

// How many of each assembly are on one pole.
pub type Assemblies = Map<Code, Count> where it.size <= 50, "can have at most 50 assemblies"
pub type Count = Int where 1 <= it <= 1_000

pub fn check_not_in_future(at: Moment) {
  if at > Clock.now() { fail invalid("at", "is in the future") }
}

pub fn taken(field: Str) -> error.Error {
  error.with_field(error.conflict("is already in use", code: "already_exists"), field)
}

pub fn invalid(field: Str, take reason: error.Sentence) -> error.Error {
  error.with_field(error.bad_request(reason), field)
}
