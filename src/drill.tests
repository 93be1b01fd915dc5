// A drill that could only pass would show nothing. test/drill.sh runs the real thing.
import ./samples { sample }

fn entry(id: Str, position: Size) -> Entry {
  Entry { position, size: 10, finding: :record(sample(id)) }
}

fn confirmation(id: Str, position: Int) -> Confirmed {
  Confirmed { movement: sample(id).movement, position, was_there: false, kills: 0 }
}

test "the drill notices each way that a log can be wrong" {
  confirmed = [confirmation("a", 0), confirmation("b", 20)]
  good: List<Entry> = [
    entry("a", 0),
    Entry { position: 10, size: 10, finding: :fragment },
    entry("b", 20),
  ]
  expect faults_in(confirmed, good, good).is_empty()

  expect faults_in(confirmed, good[..2], good[..2]) == ["b at byte 20 was lost"]
  expect faults_in(confirmed, good, good[1..])
    == ["the live reader saw something other than the finished log"]
  expect faults_in([confirmation("c", 0), confirmed[0]], good[..1], good[..1])
    == ["two movements were confirmed at one position"]

  repeated = good + [entry("a", 30)]
  expect faults_in(confirmed, repeated, repeated)
    == ["a at byte 30 was repeated, changed or forged"]

  damaged = good + [Entry { position: 30, size: 1, finding: :damage }]
  expect faults_in(confirmed, damaged, damaged)
    == ["DAMAGE at byte 30 (1 byte): not a readable record"]
}
