// The bounds on what a request may hold.
import unicode

pub type Name = Text where is_written(it, 100), "must have 1 to 100 characters"

fn is_written(text: Str, most: Int) -> Bool {
  not unicode.trim(text).is_empty() and text.char_count() <= most
}
