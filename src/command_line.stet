// The commands and their options. The comments on them are what `--help` prints.
import cli
import ./movements { Kind, UntimedMovement }
import ./new_movements { NewId, NewMovement, NewName, When }
import ./times { Span, Time, TimeArgument }
import ./verbatim { Verbatim }

// Keeps the harbor's movements in one file, which many programs add to and follow at once.
pub type Command =
  | add(log: cli.File, Add)          // record a movement, and confirm it once it's on the disk
  | list(log: cli.File, Listing)     // print every movement
  | aboard(log: cli.File, Aboard)    // print which pilot is aboard which ship
  | watch(log: cli.File)             // keep a live view of that open
  | check(log: cli.File)             // print the position of every fragment and all damage
  | drill(new_log: cli.File, Drill)  // kill writers at random, and check what they leave

pub data Add {
  kind: Kind,  // boarding, berthing or departure
  id: NewId,   // names this movement. Give the same one when you retry
  pilot: NewName,
  ship: NewName,
  place: Verbatim?,  // the berth or the boarding ground
  remark: Verbatim?,
  at: RecordableTime?,   // when it happened, such as 2025-03-04T03:10+01:00, if not just now
  ago: Span?,            // or how long ago it happened, such as 20m or 1h30m, up to 24h
  wait: Duration = 10s,  // how long to wait for other writers
  dribble: Duration?,    // for drills: write in parts, and pause this long after each
} where at is none or ago is none, "--ago and --at can't both be given"

// The options of `Add` that hold a movement's text. A test keeps the two in step.
pub const text_options: [Str] = ["--id", "--pilot", "--ship", "--place", "--remark"]

pub data Listing {
  json: Bool,           // print each as a line of JSON, with its text exactly as it was given
  from: TimeArgument?,  // print just those from this time on, in order of time
  to: TimeArgument?,    // print just those before this time, in order of time
}

pub data Aboard {
  at: TimeArgument?,  // as it was at this time, such as 2025-03-04T03:10+01:00
}

pub data Drill {
  movements: Positive = 200,  // how many to record
  writers: Positive = 4,      // how many to run at once
}

type RecordableTime = TimeArgument
  where Time.of(it.moment) is not none, "is too far in the past or the future to be recorded"

type Positive = Size where it >= 1

Command is cli.Cli

Add is cli.Cli {
  kind as "KIND"
  id as "--id ID"
  pilot as "--pilot NAME"
  ship as "--ship NAME"
  at as "--at TIME"
  ago as "--ago SPAN"
}

Listing is cli.Cli { from as "--from TIME", to as "--to TIME" }
Aboard is cli.Cli { at as "--at TIME" }

// Prints nothing. A request for help is a failure too, so that the caller decides where help may
// go.
pub fn read() -> Command {
  cli.read<Command>("harborlog", reject_repeats: true, prints_help: false)
}

pub fn Command.log(self) -> Path {
  match self {
    :add(log, _) | :list(log, _) | :aboard(log, _) | :drill(log, _) => log.path()
    :watch(log) | :check(log) => log.path()
  }
}

pub fn Add.movement(self) -> NewMovement {
  what = UntimedMovement {
    id: @id.text,
    kind: @kind,
    pilot: @pilot.text,
    ship: @ship.text,
    place: @place?.text else "",
    remark: @remark?.text else "",
  }

  NewMovement { what, when: @when() }
}

fn Add.when(self) -> When {
  if @ago is some(span) { return :ago(span) }
  given = @at else return :not_given
  :at(Time.of(given.moment) else panic("a RecordableTime is one that a record can hold"))
}

pub fn Listing.has_period(self) -> Bool { @from is not none or @to is not none }

pub fn Listing.covers(self, time: Moment) -> Bool {
  if @from is some(start) and time < start.moment { return false }
  if @to is some(end) { time < end.moment } else { true }
}
