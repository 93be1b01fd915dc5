// Which pilot is aboard which ship.
import ./movements { Record }
import ./names
import ./whereabouts { Whereabouts }

// Pilots are kept by `names.key`, so each is on one ship at most, however the name was typed.
pub type Board {
  pilots: Map<Text, Whereabouts>,
  pub readonly history: ProofOnly<List<Record>> = proof_only([]),  // every record so far, in order
}
  claim every record in @history { @pilots.has(pilot_of(record)) }
  claim every pilot, known in @pilots { known.history == movements_of(@history, pilot) }

spec fn pilot_of(record: Record) -> Text { names.key(record.movement.pilot) }

spec fn movements_of(history: [Record], pilot: Str) -> [Record] {
  history.filter(record => pilot_of(record) == pilot)
}

spec fn is_current(history: [Record], record: Record) -> Bool {
  whereabouts.is_current(movements_of(history, pilot_of(record)), record)
}

pub fn Board.new() -> Board {
  claim result.history.is_empty()

  Board { pilots: Map() }
}

pub fn Board.apply(edit self, record: Record) {
  claim @history == old @history + [record]

  // Nobody is moved by someone else's record.
  claim every other: Text {
    if other != pilot_of(record) {
      @pilots.get(other)?.aboard == (old @pilots).get(other)?.aboard
    }
  }

  @history = proof_only(@history + [record])
  @pilots.get_or_insert(names.key(record.movement.pilot), Whereabouts.new()).apply(record)
}

// The latest record of each pilot who is aboard, in order of their names.
pub fn Board.rows(self) -> List<Record> {
  // They're all of the pilots who are aboard and no others, each once.
  claim every record: Record { result.has(record) == is_current(@history, record) }
  claim every i in 0..result.size {
    every j in 0..i { pilot_of(result[j]) != pilot_of(result[i]) }
  }

  var aboard = Map<Text, Record>()
  for pilot, known in @pilots {
    if known.aboard is some(record) { aboard[pilot] = record }
  }

  aboard.entry_list().sorted_by(entry => entry.key[..]).map(entry => entry.value)
}
