// What each command does and prints, apart from `watch`. Each returns its exit code.
import io
import json
import sockets
import ./board { Board }
import ./command_line { Add, Drill, Listing }
import ./drill
import ./exit_codes
import ./in_flight { Extent }
import ./lock_holder
import ./movements { Record, UntimedMovement }
import ./reader
import ./report { Tally }
import ./scan { Entry }
import ./times { TimeArgument }
import ./writer

pub fn add(log: Path, options: Add) -> u8 {
  // Nothing is confirmed, in words or by the exit code, unless it was recorded.
  claim before Console.print(_) { writer.record returned _ }
  claim if result == exit_codes.success { writer.record returned _ }

  // What's recorded is what was typed, in the log that was named.
  claim before writer.record(path, given, patience, _) {
    path == log
      and patience == options.wait
      and given.what == UntimedMovement {
        id: options.id.text,
        kind: options.kind,
        pilot: options.pilot.text,
        ship: options.ship.text,
        place: options.place?.text else "",
        remark: options.remark?.text else "",
      }
      and match given.when {
        :not_given => options.at is none and options.ago is none
        :at(time) => options.at?.moment.seconds() == time.moment().seconds() and options.ago is none
        :ago(span) => options.at is none and options.ago == span
      }
  }

  movement = options.movement()
  id = movement.what.id

  // Ctrl-Z is ignored, since it would suspend this writer with the lock in its hands.
  receipt = sockets.receive_signals(
    [:tstp],
    _ => writer.record(log, movement, options.wait, options.dribble),
  ) catch e {
    return match e {
      writer.IdTaken(taken) => io.report(
        exit_codes.id_taken,
        "harborlog: not recorded: a different movement at byte {taken.position} has the id {id}",
      )
      writer.InTheFuture(refusal) => report_future(refusal.now)
      io.Error(cause) => report_unconfirmed(log, cause)
    }
  }

  // The turn is over, so a terminal that has stopped taking output holds up no other writer.
  note = if receipt.was_there { " (already recorded)" } else { "" }
  Console.print("confirmed {id} at byte {receipt.position}{note}")
  exit_codes.success
}

fn report_future(now: Moment) -> u8 {
  clock = report.to_the_second(now)
  io.print_error("harborlog: not recorded: --at is in the future. The station's clock says {clock}")
  exit_codes.failed
}

fn report_unconfirmed(log: Path, cause: io.Error) -> u8 {
  io.print_error("harborlog: not confirmed: {cause}. Retry with the same id.")
  if cause.reason is :busy and lock_holder.process_id(log) is some(holder) {
    io.print_error("harborlog: process {holder} has the lock. If it's stuck, it's safe to kill.")
  }

  exit_codes.not_confirmed
}

pub fn list(log: Path, options: Listing) -> u8 {
  var sheet = List<(Moment, Text)>(), exit_code = exit_codes.success
  extent = reader.read_all(log, entry => match entry.finding {
    :record(record) => if options.covers(record.time()) {
      line = if options.json { json.encode(record) } else { report.line(entry) }
      if options.has_period() { sheet.push((record.time(), line)) } else { Console.print(line) }
    }
    :fragment => {}
    :damage => exit_code = warn_of_damage(entry)
  })

  // The sort is stable, so ties stay in the log's order.
  sheet.sort_by_int(row => row.0.seconds())
  for (_, line) in sheet { Console.print(line) }
  warn_if_left_out(extent)
  exit_code
}

pub fn aboard(log: Path, at: TimeArgument?) -> u8 {
  // Nothing that happened later has any effect.
  claim before Board.apply(_, record) {
    if at is some(last) { record.time() <= last.moment }
  }

  var pilots = Board.new(), exit_code = exit_codes.success
  extent = reader.read_all(log, entry => match entry.finding {
    :record(record) => if had_happened(record, at) { pilots.apply(record) }
    :fragment => {}
    :damage => exit_code = warn_of_damage(entry)
  })

  warn_if_left_out(extent)
  for line in report.board_lines(pilots) { Console.print(line) }
  exit_code
}

fn had_happened(record: Record, at: TimeArgument?) -> Bool {
  if at is some(last) { record.time() <= last.moment } else { true }
}

fn warn_of_damage(entry: Entry) -> u8 {
  io.print_error("harborlog: {report.line(entry)}")
  exit_codes.damage_found
}

// Another program's lock looks like a writer's, so what it hides may have been confirmed.
fn warn_if_left_out(extent: Extent) {
  if extent.settled < extent.size { io.print_error(report.left_out(extent.settled)) }
}

pub fn check(log: Path) -> u8 {
  var tally = Tally {}
  extent = reader.read_all(log, entry => {
    tally.count(entry)
    if entry.finding is not :record(_) { Console.print(report.line(entry)) }
  })

  if report.unfinished(extent) is some(line) { Console.print(line) }
  Console.print(tally.summary())
  if tally.damaged > 0 { exit_codes.damage_found } else { exit_codes.success }
}

pub fn run_drill(log: Path, options: Drill) -> u8 {
  outcome = drill.run(log, options.movements, options.writers)
  Console.print("writers killed: {outcome.kills}")
  Console.print("retries that found their movement already recorded: {outcome.found_by_retry}")
  Console.print("the log has {outcome.tally.summary()}")
  for fault in outcome.faults { Console.print("FAILED: {fault}") }
  if not outcome.faults.is_empty() { return exit_codes.drill_found_a_fault }

  Console.print("passed: each confirmed movement is there once, and the live reader saw the same")
  exit_codes.success
}
