import ../samples { sample }
import ../scan { Entry }

test "a short terminal keeps the warnings, and says that the board is cut" {
  var view = View.new()
  view.apply(:entry(Entry { position: 7, size: 2, finding: :damage }))
  for number in 0..60 {
    record = sample("m{number}", pilot: "P{number.zero_pad(2)}")
    view.apply(:entry(Entry { position: 9, size: 1, finding: :record(record) }))
  }

  expect lay_out(view, "a notice", 80, 7) == [
    "Harbor log: 60 movements, 0 fragments, 1 damaged stretch",
    "a notice",
    "DAMAGE at byte 7 (2 bytes): not a readable record",
    "",
    "PILOT  ABOARD  LATEST    PLACE  TIME",
    "P00    Skua    boarding         1970-01-01T00:00:00Z",
    "(59 more lines don't fit)",
  ]
}
