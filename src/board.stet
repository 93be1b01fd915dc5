// Which pilot is aboard which ship.
import ./movements { Record }
import ./names

// For each pilot who is aboard, the latest record that put them there. It's kept by `names.key`, so
// a pilot is on one ship at most, however the name was typed.
pub type Board {
  aboard: Map<Text, Record>,
  pub readonly history: ProofOnly<List<Record>> = proof_only([]),  // every record so far, in order
}
  claim every at, record in @history {
    if still_holds(@history, at) { @aboard.get(pilot_of(record)) == record }
  }
  claim every pilot, record in @aboard {
    pilot == pilot_of(record) and is_current(@history, record)
  }

spec fn pilot_of(record: Record) -> Text { names.key(record.movement.pilot) }

// Whether this record put its pilot on a ship, and all that they've done since is to leave others.
spec fn still_holds(history: [Record], at: Int) -> Bool {
  0 <= at < history.size
    and history[at].movement.kind is not :departure
    and every later in at + 1..history.size {
      if pilot_of(history[later]) == pilot_of(history[at]) {
        history[later].movement.kind is :departure
          and names.key(history[later].movement.ship) != names.key(history[at].movement.ship)
      }
    }
}

spec fn is_current(history: [Record], record: Record) -> Bool {
  any at in 0..history.size { history[at] == record and still_holds(history, at) }
}

pub fn Board.new() -> Board {
  claim result.history.is_empty()

  Board { aboard: Map() }
}

pub fn Board.apply(edit self, record: Record) {
  spec own_key = names.key(record.movement.pilot)

  claim @history == old @history + [record]

  // A boarding or a berthing puts the pilot on that ship.
  claim if record.movement.kind is not :departure { @aboard.get(own_key) == record }

  // A departure takes them off it. If they're already on the next ship, they stay there.
  claim if record.movement.kind is :departure {
    @aboard.get(own_key)
      == if (old @aboard).get(own_key) is some(before) and not is_same_ship(before, record) {
        some(before)
      } else {
        none
      }
  }

  // Nobody is moved by someone else's record.
  claim every other: Text {
    if other != own_key { @aboard.get(other) == (old @aboard).get(other) }
  }

  @history = proof_only(@history + [record])
  pilot = names.key(record.movement.pilot)
  match record.movement.kind {
    :boarding | :berthing => @aboard[pilot] = record
    :departure => if @aboard.get(pilot) is some(current) and is_same_ship(current, record) {
      @aboard.swap_remove(pilot)
    }
  }
}

fn is_same_ship(a: Record, b: Record) -> Bool {
  a.movement.ship == b.movement.ship or names.key(a.movement.ship) == names.key(b.movement.ship)
}

// The latest record of each pilot who is aboard, in order of their names.
pub fn Board.rows(self) -> List<Record> {
  // They're all of the pilots who are aboard and no others, each once.
  claim every record: Record { result.has(record) == is_current(@history, record) }
  claim every i in 0..result.size {
    every j in 0..i { pilot_of(result[j]) != pilot_of(result[i]) }
  }

  @aboard.entry_list().sorted_by(entry => entry.key[..]).map(entry => entry.value)
}
