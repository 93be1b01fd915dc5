// Which pilot is aboard which ship.
import unicode { name_key }
import ./movements { Record }

// For each pilot who is aboard, the latest record that put them there. The keys are `name_key`s, so
// a pilot is on one ship at most, however the name was capitalized.
pub type Board { aboard: Map<Text, Record> }

pub fn Board.new() -> Board { Board { aboard: Map() } }

pub fn Board.apply(edit self, record: Record) {
  spec own_key = name_key(record.movement.pilot)

  // A boarding or a berthing puts the pilot on that ship.
  claim if record.movement.kind is not :departure { @aboard.get(own_key) == record }

  // A departure takes them off it. If they're already on the next ship, they stay there.
  claim if record.movement.kind is :departure {
    @aboard.get(own_key)
      == if (old @aboard).get(own_key) is some(before) and not is_same_ship(before, record) {
        some(before)
      } else {
        none
      }
  }

  // Nobody is moved by someone else's record.
  claim every other: Text {
    if other != own_key { @aboard.get(other) == (old @aboard).get(other) }
  }

  pilot = name_key(record.movement.pilot)
  match record.movement.kind {
    :boarding | :berthing => @aboard[pilot] = record
    :departure => if @aboard.get(pilot) is some(current) and is_same_ship(current, record) {
      @aboard.swap_remove(pilot)
    }
  }
}

fn is_same_ship(a: Record, b: Record) -> Bool {
  name_key(a.movement.ship) == name_key(b.movement.ship)
}

// The latest record of each pilot who is aboard, in order of their names.
pub fn Board.rows(self) -> List<Record> {
  @aboard.entry_list().sorted_by(entry => entry.key[..]).map(entry => entry.value)
}
