// Runs the command that was given. The claims here are about all of the commands.
import io
import ./command_line { Command }
import ./commands
import ./drill
import ./exit_codes
import ./own_output
import ./reader
import ./report
import ./watch
import ./writer

// Nothing but a writer changes a file, except that a drill creates its log and starts writers.
claim never uses files except [
  files.read,
  Disk.is_locked,
  writer.record,
  io.save_new,
  drill.start_writer,
]

fn run(command: Command) -> u8 {
  // No command leaves out the log's end without saying where. `check` has that in its report, and a
  // drill reports a movement that it misses as lost.
  claim if succeeds and command is not :check(_) | :drill(_, _) {
    after reader.read_all returned extent {
      if extent.settled < extent.size { io.print_error(report.left_out(extent.settled)) called }
    }
  }

  if own_output.refuse_if_sent_to(command.log()) is some(exit_code) { return exit_code }

  match command {
    :add(log, options) => commands.add(log.path(), options)
    :list(log, options) => commands.list(log.path(), options)
    :aboard(log, options) => commands.aboard(log.path(), options.at)
    :watch(log) => {
      watch.run(log.path())
      exit_codes.success
    }
    :check(log) => commands.check(log.path())
    :drill(log, options) => commands.run_drill(log.path(), options)
  }
}

fn main() -> u8 {
  command = command_line.read() catch e { return own_output.report_usage(e) }
  run(command) catch e { io.report(exit_codes.failed, "harborlog: {e}") }
}
