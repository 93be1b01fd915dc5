// What a log may hold. A record that breaks a rule of these types is damage, so a stricter rule
// here would lose movements from older logs. new_movements.stet has what `add` accepts.
//
// A record's payload is JSON, which escapes both of a frame's marks.
import json { Json }
import unicode
import ./frame
import ./times { Time }

pub type Kind = boarding | berthing | departure

// An id is compared exactly, so it mustn't have spaces or control characters in it.
pub type Id = Text where is_one_word(it), "has to be one word"
pub type Name = Text where not unicode.trim(it).is_empty(), "can't be blank"

pub fn is_one_word(text: Str) -> Bool {
  not text.is_empty() and text.char_list().all(c => not c.is_space() and not c.is_unsafe_to_print())
}

pub data Movement {
  id: Id,
  kind: Kind,
  pilot: Name,
  ship: Name,
  place: Text = "",
  remark: Text = "",
  at: Time? = none,  // when it happened, if that was given
}

pub data Record { recorded: Moment, movement: Movement }

pub Record is Json { is_saved = true }

// Reads a record whose `at` isn't a time, as one from another program may be. It has no such field,
// so that member is skipped, and the movement reads as having no given time.
data UntimedRecord is Json { recorded: Moment, movement: UntimedMovement }

fn UntimedRecord.record(self) -> Record {
  Record { recorded: @recorded, movement: @movement.with_time(none) }
}

// All that a movement says but its time.
pub data UntimedMovement {
  id: Id,
  kind: Kind,
  pilot: Name,
  ship: Name,
  place: Text = "",
  remark: Text = "",
}

pub fn UntimedMovement.with_time(self, at: Time?) -> Movement {
  UntimedMovement { id, kind, pilot, ship, place, remark } = self
  Movement { id, kind, pilot, ship, place, remark, at }
}

// When the movement happened, as far as the log knows, in whole seconds.
pub fn Record.time(self) -> Moment { (@movement.at?.moment() else @recorded).round_down(1s) }

pub fn Record.framed(self) -> List<u8> {
  claim frame.is_intact(result)
  claim decode(frame.payload_of(result)) == self
  claim says(frame.inside(result), self) and frame.is_marked_once(result)

  payload = json.encode(self)
  if not may_have_id(payload, json.quote(@movement.id)) { panic("JSON spells an id in a new way") }
  frame.encode(payload)
}

// Whether a reader takes the payload for this record.
pub spec fn says(payload: [u8], record: Record) -> Bool {
  is_utf8(payload)
    and (json.means(payload, record) or says_only_untimed(payload, record))
    and mentions(payload, json.quoted(record.movement.id))
}

spec fn says_only_untimed(payload: [u8], record: Record) -> Bool {
  (every timed: Record { not json.means(payload, timed) })
    and any untimed: UntimedRecord { json.means(payload, untimed) and untimed.record() == record }
}

pub fn decode(payload: [u8]) -> Record? {
  claim every record: Record { (result == record) == says(payload, record) }

  text = try payload.utf8()
  record = json.try_decode<Record>(text) else (try json.try_decode<UntimedRecord>(text)).record()

  // No JSON is refused here. The test is what lets the prover see that a writer's search, which
  // skips the payloads that fail it, skips no record that a reader would list.
  if may_have_id(payload, json.quote(record.movement.id)) { record } else { none }
}

pub spec fn mentions(payload: [u8], quoted_id: [u8]) -> Bool {
  payload.contains(quoted_id)
    or (payload.has('\\') and (payload.contains(`\u`) or payload.contains(`\/`)))
}

// A test that's much quicker than decoding. An id has no control characters, so any spelling of it
// other than `json.quote`'s has one of these two escapes.
pub fn may_have_id(payload: [u8], quoted_id: [u8]) -> Bool {
  claim result == mentions(payload, quoted_id)

  payload.contains(quoted_id)
    or (payload.has('\\') and (payload.contains(`\u`) or payload.contains(`\/`)))
}
