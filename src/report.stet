// The words in which the readers show what they find. Whatever a user typed goes through `safe`,
// so that it can't start a line of its own or control the terminal.
import printf
import time
import unicode
import ./board { Board }
import ./in_flight { Extent }
import ./movements { Record }
import ./scan { Entry }

fn safe(text: Str) -> Text { printf.replace_control_chars(text) }

pub fn to_the_second(moment: Moment) -> Text { time.Timestamp.of(moment).format_fixed(0) }

fn position_and_size(position: Size, size: Size) -> Text {
  "at byte {position} ({size.with_noun("byte", "bytes")})"
}

// A record's line has eight fields, with tabs between them.
pub fn line(entry: Entry) -> Text {
  match entry.finding {
    :record(record) => fields(record).join("\t")
    :fragment =>
      "fragment {position_and_size(entry.position, entry.size)}: its writer never finished"
    :damage => "DAMAGE {position_and_size(entry.position, entry.size)}: not a readable record"
  }
}

fn fields(record: Record) -> List<Text> {
  movement = record.movement
  [
    to_the_second(record.time()),
    safe(movement.id),
    movement.kind.name,
    safe(movement.pilot),
    safe(movement.ship),
    safe(movement.place),
    safe(movement.remark),
    to_the_second(record.recorded),
  ]
}

pub fn board_lines(pilots: Board) -> List<Text> {
  var rows: List<List<Text>> = [["PILOT", "ABOARD", "LATEST", "PLACE", "TIME"]]
  for record in pilots.rows() {
    movement = record.movement
    rows.push([
      safe(movement.pilot),
      safe(movement.ship),
      movement.kind.name,
      safe(movement.place),
      to_the_second(record.time()),
    ])
  }

  if rows.size == 1 { return ["No pilot is aboard."] }
  unicode.format_table(rows, []).lines().map(row => copy row)
}

pub fn unfinished(extent: Extent) -> Text? {
  if extent.settled == extent.size { return none }
  "a record is being written at byte {extent.settled}"
}

pub fn left_out(position: Size) -> Text {
  "harborlog: left out the record at byte {position}: "
    + "it's still being written, or another program has locked the log"
}

pub data Tally { movements: Size = 0, fragments: Size = 0, damaged: Size = 0 }

pub fn Tally.count(edit self, entry: Entry) {
  match entry.finding {
    :record(_) => @movements += 1
    :fragment => @fragments += 1
    :damage => @damaged += 1
  }
}

pub fn Tally.summary(self) -> Text {
  [
    @movements.with_noun("movement", "movements"),
    @fragments.with_noun("fragment", "fragments"),
    @damaged.with_noun("damaged stretch", "damaged stretches"),
  ].join(", ")
}
