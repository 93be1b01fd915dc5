// Runs the command that was given. The claims here are about all of the commands.
import file_details
import io
import unix
import ./command_line { Command }
import ./commands
import ./drill
import ./exit_codes
import ./own_output
import ./reader
import ./report
import ./watch
import ./writer

// Nothing but a writer changes a file, except that a drill creates its log and starts writers.
claim never uses files except [
  files.read,
  Disk.is_locked,
  writer.record,
  io.save_new,
  drill.start_writer,
]

// package.stet has to allow reading anything, so these are the only ways to a file. `run` says
// which files the first three are given.
claim never uses files except [
  io.open,
  io.read_text,
  Watch.add,
  // The limits on editing and running cover these.
  io.open_appender,
  io.save_new,
  io.sync_parent,
  drill.start_writer,
  // These ask about a name, and open nothing.
  io.exists,
  io.stat,
  io.is_same_file,
  file_details.resolve_link,
  // These take no name.
  io.File.size,
  io.File.stat,
  io.File.read_exact,
  io.File.read_with,
  io.Appender.add,
  io.Appender.sync,
  Disk.lock,
  Disk.is_locked,
  Watch.open,
  Watch.read,
]

// A claim can't write out a Path.
fn list_of_locks() -> Path { "/proc/locks" }

fn run(command: Command) -> u8 {
  // It reads no file but its log and the system's list of locks.
  claim before io.open(path) { path == command.log() }
  claim before Watch.add(_, path) { path == command.log() }
  claim before io.read_text(path, _) { path == list_of_locks() }

  // No command leaves out the log's end without saying where. `check` has that in its report, and a
  // drill reports a movement that it misses as lost.
  claim if succeeds and command is not :check(_) | :drill(_, _) {
    after reader.read_all returned extent {
      if extent.settled < extent.size { io.print_error(report.left_out(extent.settled)) called }
    }
  }

  if own_output.refuse_if_sent_to(command.log()) is some(exit_code) { return exit_code }

  match command {
    :add(log, options) => commands.add(log.path(), options)
    :list(log, options) => commands.list(log.path(), options)
    :aboard(log, options) => commands.aboard(log.path(), options.at)
    :watch(log) => {
      watch.run(log.path())
      exit_codes.success
    }
    :check(log) => commands.check(log.path())
    :drill(log, options) => commands.run_drill(log.path(), options)
  }
}

fn main() -> u8 {
  // A command line that's wrong, or asks for help, opens no file at all.
  claim never uses files except [run, io.is_same_file]

  command = command_line.read() catch e { return own_output.report_usage(e) }
  run(command) catch e { io.report(exit_codes.failed, "harborlog: {e}") }
}
