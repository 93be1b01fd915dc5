// Movements and records that several modules' tests use.
import time
import ./frame
import ./movements { Kind, Movement, Record }
import ./times { Time }

pub fn sample(id: Str, kind: Kind = :boarding, pilot: Str = "Ann", ship: Str = "Skua") -> Record {
  Record { recorded: Moment.epoch(), movement: Movement { id, kind, pilot, ship } }
}

// A record whose remark holds the whole frame of another.
pub fn with_forged_remark(id: Str) -> Record {
  var record = sample(id)
  record.movement.remark = "\n{sample("forged", pilot: "Mallory").framed().utf8_lossy()}"
  record
}

pub fn framed(records: [Record]) -> List<u8> { records.flat_map(record => record.framed()) }

// What becomes of a record in the log.
pub type Fate = whole | torn | damaged

pub fn Fate.bytes_of(self, record: Record) -> List<u8> {
  var bytes = record.framed()
  match self {
    :whole => {}
    :torn => bytes.truncate(bytes.size - 1)
    :damaged => bytes[30] ^= 1
  }

  bytes
}

pub fn on_the_day(clock: Str) -> Moment {
  time.Date.of(2025, 3, 4)?.at(time.TimeOfDay.parse(clock) else panic("no time of day"))
    else panic("no date")
}

// Gives the record times of day, such as 05:10, on 2025-03-04 in UTC.
pub fn timed(take record: Record, recorded: Str, at: Str? = none) -> Record {
  record.recorded = on_the_day(recorded)
  if at is some(clock) { record.movement.at = Time.of(on_the_day(clock)) }
  record
}

// Three pilots' jobs, most of which were typed afterwards and out of order.
pub fn typed_up_ashore() -> List<Record> {
  var records: List<Record> = [
    timed(sample("a3", :boarding, "Ann", "Tern"), "05:00"),
    timed(sample("a1", :boarding, "Ann", "Skua"), "05:10", at: "02:10"),
    timed(sample("a2", :departure, "Ann", "Skua"), "05:11", at: "03:40"),
    timed(sample("b2", :departure, "Bo", "Gull"), "05:20", at: "04:30"),
    timed(sample("c2", :berthing, "Cy", "Puffin"), "05:30", at: "04:20"),
    timed(sample("c1", :boarding, "Cy", "Puffin"), "05:31", at: "03:40"),
  ]

  records[2].movement.remark = "by launch"
  records[4].movement.place = "B4"
  records
}

// The boarding that `typed_up_ashore` lacks.
pub fn bo_boards_gull() -> movements.Record {
  timed(sample("b1", :boarding, "Bo", "Gull"), "05:40", at: "03:00")
}

// Ann boards Skua, in 147 bytes. Another program wrote it, so its time has no milliseconds.
pub fn first_boarding() -> List<u8> {
  frame.encode(
    `{"recorded":"2025-03-04T05:00:00Z","movement":{"id":"a1","kind":"boarding",`
      + `"pilot":"Ann","ship":"Skua","place":"","remark":""}}`
  )
}
