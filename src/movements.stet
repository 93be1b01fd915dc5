// What a record says. Its payload is JSON, which escapes both of a frame's marks.
import json { Json }
import unicode
import ./frame

pub type Kind = boarding | berthing | departure

// An id is compared exactly, so it mustn't have anything in it that can't be seen.
pub type Id = Text where is_one_word(it), "has to be one word"
pub type Name = Text where not unicode.trim(it).is_empty(), "can't be blank"

fn is_one_word(text: Str) -> Bool {
  not text.is_empty() and text.char_list().all(c => not c.is_space() and not c.is_unsafe_to_print())
}

pub data Movement {
  id: Id,
  kind: Kind,
  pilot: Name,
  ship: Name,
  place: Text = "",
  remark: Text = "",
}

pub data Record { recorded: Moment, movement: Movement }

pub Record is Json { is_saved = true }

pub fn Record.framed(self) -> List<u8> {
  claim frame.is_intact(result)
  claim decode(frame.payload_of(result)) == self

  frame.encode(json.encode(self))
}

pub fn decode(payload: [u8]) -> Record? { json.try_decode<Record>(try payload.utf8()) }
