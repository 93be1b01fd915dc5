// What `add` accepts. It's stricter than what a log may hold, which is in movements.stet, so a new
// rule for what's typed belongs here.
import unicode
import ./movements { Record, UntimedMovement, is_one_word }
import ./times { Span, Time }
import ./verbatim { Verbatim }

// Whoever retries has to type the id again, so they have to be able to see all of it.
// A direction mark breaks both of an id's rules, and the first is the one that explains it.
pub type NewId = Verbatim
  where not it.text.char_list().any(c => unicode.is_default_ignorable(c)),
    "can't have an invisible character",
    is_one_word(it.text), "has to be one word"

pub type NewName = Verbatim
  where not unicode.trim(it.text).is_empty() and it.text.char_list().any(c => is_visible(c)),
    "can't be blank"

fn is_visible(c: Char) -> Bool { not c.is_space() and not unicode.is_default_ignorable(c) }

// When a new movement happened, as it was given.
pub type When = not_given | at(Time) | ago(Span)

// A movement that's yet to be recorded, which is when a SPAN becomes a time.
pub data NewMovement { what: UntimedMovement, when: When }

// Whether a person can see all of its id, so as to type it again, and some of each name.
pub spec fn NewMovement.is_legible(self) -> Bool {
  @what.id.char_list().all(c => not unicode.is_default_ignorable(c))
    and @what.pilot.char_list().any(c => not c.is_space() and not unicode.is_default_ignorable(c))
    and @what.ship.char_list().any(c => not c.is_space() and not unicode.is_default_ignorable(c))
}

// Returns none if its SPAN leads to a time that no record can hold.
pub fn NewMovement.recorded_at(self, recorded: Moment) -> Record? {
  at: Time? = match @when {
    :not_given => none
    :at(time) => time
    :ago(span) => try Time.of(recorded - span.minutes * 1m)
  }

  Record { recorded, movement: @what.with_time(at) }
}
