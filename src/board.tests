import ./movements { Kind }
import ./samples { sample }

table Pilot | typed: Str | person: Str {
  asa       | "Åsa"      | "åsa"
  asa_again | " åSA"     | "åsa"
  bo        | "Bo"       | "bo"
}

table Ship   | typed: Str | hull: Int {
  skua       | "Skua"     | 1
  skua_again | "SKUA"     | 1
  tern       | "Tern"     | 2
}

data Step { kind: Kind, pilot: Pilot, ship: Ship }

// The number of the step that shows where this person is, if they're aboard.
fn latest_aboard(steps: [Step], person: Str) -> Int? {
  at = try steps.find_last_where(step => step.pilot.person == person and step.kind != :departure)
  has_left = steps[at + 1..].any(step => {
    step.pilot.person == person and step.ship.hull == steps[at].ship.hull
  })

  if has_left { none } else { at }
}

test "each pilot is on the last ship that they boarded or berthed, until they leave it" (
  steps: List<Step>,
) {
  var board = Board.new()
  for at, step in steps {
    board.apply(sample("{at}", step.kind, step.pilot.typed, step.ship.typed))
  }

  people: [Str] = ["bo", "åsa"]
  expect board.rows().map(row => row.movement.id.to_int() else -1)
    == people.filter_map(person => latest_aboard(steps, person))
}
