// Movements and records that several modules' tests use.
import ./movements { Kind, Movement, Record }

pub fn sample(id: Str, kind: Kind = :boarding, pilot: Str = "Ann", ship: Str = "Skua") -> Record {
  Record { recorded: Moment.epoch(), movement: Movement { id, kind, pilot, ship } }
}

// A record whose remark holds the whole frame of another.
pub fn with_forged_remark(id: Str) -> Record {
  var record = sample(id)
  record.movement.remark = "\n{sample("forged", pilot: "Mallory").framed().utf8_lossy()}"
  record
}
