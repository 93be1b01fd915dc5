// Which pilot is aboard which ship.
import ./movements { Record }
import ./names
import ./whereabouts { Whereabouts }

// Pilots are kept by `names.key`, so each is on one ship at most, however the name was typed.
pub type Board {
  pilots: Map<Text, Whereabouts>,
  pub readonly history: ProofOnly<List<Record>> = proof_only([]),  // every record so far, in order
}
  claim every record in @history { @pilots.has(pilot_of(record)) }
  claim every pilot, known in @pilots { known.history == movements_of(@history, pilot) }

spec fn pilot_of(record: Record) -> Text { names.key(record.movement.pilot) }

spec fn movements_of(history: [Record], pilot: Str) -> [Record] {
  history.filter(record => pilot_of(record) == pilot)
}

spec fn is_current(history: [Record], record: Record) -> Bool {
  whereabouts.is_current(movements_of(history, pilot_of(record)), record)
}

proof fn a_row_is_its_pilots_own(history: [Record], pilot: Str, record: Record) {
  claim if whereabouts.is_current(movements_of(history, pilot), record) {
    pilot_of(record) == pilot and history.has(record)
  }
}

pub fn Board.new() -> Board {
  claim result.history.is_empty()

  Board { pilots: Map() }
}

pub fn Board.apply(edit self, record: Record) {
  claim @history == old @history + [record]

  // Nobody is moved by someone else's record.
  claim every other: Text {
    if other != pilot_of(record) {
      @pilots.get(other)?.aboard == (old @pilots).get(other)?.aboard
    }
  }

  // The record joins its own pilot's movements, and nobody else's.
  prove every pilot: Text {
    movements_of(@history + [record], pilot)
      == movements_of(@history, pilot) + if pilot == pilot_of(record) { [record] } else { [] }
  }

  // A pilot who is new to the board has had none.
  prove if not @pilots.has(pilot_of(record)) { movements_of(@history, pilot_of(record)).is_empty() }

  @history = proof_only(@history + [record])
  @pilots.get_or_insert(names.key(record.movement.pilot), Whereabouts.new()).apply(record)
}

// The latest record of each pilot who is aboard, in order of their names.
pub fn Board.rows(self) -> List<Record> {
  // They're all of the pilots who are aboard and no others, each once.
  claim every record: Record { result.has(record) == is_current(@history, record) }
  claim every i in 0..result.size {
    every j in 0..i { pilot_of(result[j]) != pilot_of(result[i]) }
  }

  var aboard = Map<Text, Record>()
  for pilot, known in @pilots {
    invariant every name: Text {
      aboard.get(name) == if _rest.has(name) { none } else { @pilots.get(name)?.aboard }
    }

    if known.aboard is some(record) { aboard[pilot] = record }
  }

  prove every pilot, record in aboard {
    pilot == pilot_of(record) and is_current(@history, record)
  } by {
    a_row_is_its_pilots_own(@history, pilot, record)
  }

  prove every record: Record {
    if is_current(@history, record) { aboard.get(pilot_of(record)) == record }
  } by {
    a_row_is_its_pilots_own(@history, pilot_of(record), record)
  }

  aboard.entry_list().sorted_by(entry => entry.key[..]).map(entry => entry.value)
}
