// The command line, and what each command prints. README.md lists the exit codes.
import cli
import io
import ./movements { Id, Kind, Movement, Name }
import ./writer

// Keeps the harbor's movements in one file, which many programs add to and follow at once.
type Command =
  | add(log: cli.File, Add)  // record a movement, and confirm it once it's on the disk

data Add {
  kind: Kind,  // boarding, berthing or departure
  id: Id,      // names this movement. Give the same one when you retry
  pilot: Name,
  ship: Name,
  place: Text = "",  // the berth or the boarding ground
  remark: Text = "",
  wait: Duration = 10s,  // how long to wait for other writers
}

Command is cli.Cli

Add is cli.Cli {
  kind as "KIND"
  id as "--id ID"
  pilot as "--pilot NAME"
  ship as "--ship NAME"
}

const success: u8 = 0
const not_confirmed: u8 = 3

fn add(log: Path, options: Add) -> u8 {
  Add { kind, id, pilot, ship, place, remark, wait } = options
  movement = Movement { id, kind, pilot, ship, place, remark }
  position = writer.record(log, movement, wait) catch e {
    return io.report(not_confirmed, "harborlog: not confirmed: {e}. Retry with the same id")
  }

  // The turn is over, so a terminal that has stopped taking output holds up no other writer.
  Console.print("confirmed {id} at byte {position}")
  success
}

fn main() -> u8 {
  command = cli.read<Command>("harborlog") catch e { return cli.report(e) }
  match command {
    :add(log, options) => add(log.path(), options)
  }
}
