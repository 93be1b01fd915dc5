// What `add` accepts. It's stricter than what a log may hold, which is in movements.stet, so a new
// rule for what's typed belongs here.
import unicode
import ./movements { is_one_word }
import ./verbatim { Verbatim }

// Whoever retries has to type the id again, so they have to be able to see all of it.
// A direction mark breaks both of an id's rules, and the first is the one that explains it.
pub type NewId = Verbatim
  where not it.text.char_list().any(c => unicode.is_default_ignorable(c)),
    "can't have an invisible character",
    is_one_word(it.text), "has to be one word"

pub type NewName = Verbatim
  where not unicode.trim(it.text).is_empty() and it.text.char_list().any(c => is_visible(c)),
    "can't be blank"

fn is_visible(c: Char) -> Bool { not c.is_space() and not unicode.is_default_ignorable(c) }
