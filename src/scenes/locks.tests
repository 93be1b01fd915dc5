// Records that are still being written, and programs that stall or hold a lock.
import io
import sim
import system
import tasks
import server/scenarios {
  CommandResult, main_host, read_file, run_command, set_disk_fault, start_command, wait, write_file,
}
import ../samples { Fate, sample }
import ./station { at_station, boarding, ids_listed, log_size, log_text, start_slow_writer }

with scenarios

fn left_out(position: Size) -> Text {
  "harborlog: left out the record at byte {position}: "
    + "it's still being written, or another program has locked the log\n"
}

test "a record is being written for as long as its writer lives, and no longer" {
  at_station(() => {
    write_file("log", sample("a").framed())
    slow = start_slow_writer("b")
    wait(50m)
    expect run_command("check log").stdout
      == "a record is being written at byte 150\n1 movement, 0 fragments, 0 damaged stretches\n"

    slow.signal(:kill)
    _ = slow.wait_for_exit(1s)
    checked = run_command("check log").stdout
    expect checked.starts_with("fragment at byte 150 ") and not checked.contains("being written")
  })
}

test "list and aboard say that they left out a write in progress" {
  at_station(() => {
    write_file("log", sample("a").framed())
    command = each("list log", "list log --json", "aboard log")
    before = run_command(command)
    slow = start_slow_writer("b")
    expect run_command(command) == CommandResult { stdout: before.stdout, stderr: left_out(150) }

    slow.signal(:kill)
    _ = slow.wait_for_exit(1s)
    expect run_command(command) == CommandResult { stdout: before.stdout }
  })
}

test "a fragment stays abandoned while the next writer is at work" {
  at_station(() => {
    write_file("log", sample("a").framed()[..30])
    _ = start_slow_writer("b")
    expect run_command("check log").stdout.lines() == [
      "fragment at byte 0 (30 bytes): its writer never finished",
      "a record is being written at byte 30",
      "0 movements, 1 fragment, 0 damaged stretches",
    ]
  })
}

test "a record isn't listed until its flush is over" {
  at_station(() => {
    set_disk_fault(:slow(5s))
    process = start_command(boarding("a1"))
    expect scenarios.becomes_true(1m, () => log_text().ends_with("\n"))
    expect ids_listed().is_empty()
    expect process.wait_for_exit(5m) == 0
    expect ids_listed() == ["a1"]
  })
}

test "however they interleave, a reader takes no live writer's record for wreckage" {
  at_station(() => {
    write_file("log", "")
    commands: [Text] = ["{boarding("a1")} --dribble 0s", "check log", boarding("a2"), "check log"]
    results = simulate(only: [], () => tasks.map(commands, command => run_command(command)))
    expect results[1].stdout.ends_with(" 0 fragments, 0 damaged stretches\n")
    expect results[3].stdout.ends_with(" 0 fragments, 0 damaged stretches\n")
  })
}

test "a lock on the whole log hides only its end, and list and aboard say where" (
  fates: List<Fate>,
  is_shared: Bool,
) {
  at_station(() => {
    var log = List<u8>(), last_start: Size = 0
    for number, fate in fates {
      last_start = log.size
      log.append(fate.bytes_of(sample("m{number}", pilot: "P{number}")))
    }

    commands: [Str] = [
      "list log",
      "list log --json",
      "aboard log",
      "aboard log --at 1969-01-01T00:00Z",
      "list log --from 1969-01-01T00:00Z",
      "list log --to 1969-01-01T00:00Z",
    ]
    write_file("log", log[..last_start])
    without_the_end = commands.map(command => run_command(command))

    write_file("log", log)
    _backup = main_host().run_function(() => {
      file = io.open_to_write("log")
      expect Disk.lock(file.handle, 0, 1 << 61, if is_shared { :shared } else { :exclusive })
        == :done
      file
    })

    warning = if log.is_empty() { "" } else { left_out(last_start) }
    for i, command in commands {
      expect run_command(command)
        == CommandResult { ..without_the_end[i], stderr: without_the_end[i].stderr + warning }
    }
  })
}

test "behind a stalled writer, another gives up in time, and gets in once that's killed" {
  at_station(() => {
    stalled = start_slow_writer("a1")
    before = read_file("log")
    next = start_command(boarding("a2"))
    expect next.wait_for_exit(9s) is none
    expect next.wait_for_exit(2s) == 3
    expect next.stdout() == "" and read_file("log") == before
    expect next.stderr()
      == "harborlog: not confirmed: \"log\": it's busy. Retry with the same id.\n"

    patient = start_command("{boarding("a2")} --wait 5m")
    wait(1m)
    stalled.signal(:kill)
    expect patient.wait_for_exit(1s) == 0
    expect ids_listed() == ["a2"]
  })
}

test "a reader that's frozen at any point holds up no writer" {
  at_station(() => {
    write_file("log", concat([sample("a").framed(), sample("b").framed()[..30]]))
    command = each("list log", "aboard log", "check log")
    operation = each(1..=20)
    (read, added) = sim.pause_at_file_operation(
      operation,
      1m,
      () => run_command(command),
      _ => run_command("{boarding("b")} --wait 0s"),
    )

    if operation == 20 { expect added is none }  // So no operation was left out.
    expect read.exit_code == 0
    if added is some(result) { expect result.stdout == "confirmed b at byte 180\n" }
  })
}

type Stage = partway | written | flushing

test "nothing is confirmed if the log is renamed, removed or replaced during the write" {
  at_station(() => {
    write_file("log", "")
    stage = each(Stage.partway, :written, :flushing)
    if stage == :flushing { set_disk_fault(:slow(5s)) }
    pauses = if stage == :flushing { "" } else { "--dribble 5s" }
    process = start_command("{boarding("a1")} {pauses}")
    expect scenarios.becomes_true(5m, () => {
      if stage == :partway { log_size() > 0 } else { log_text().ends_with("\n") }
    })

    set_disk_fault(:ok)
    main_host().run_function(() => match each(0..3) {
      0 => io.rename("log", "log.old", durable: false)
      1 => io.remove("log", durable: false)
      else => io.save("log", "", durable: false)
    })

    expect process.wait_for_exit(5m) == 3 and process.stdout() == ""
    expect run_command(boarding("a1")) == CommandResult { stdout: "confirmed a1 at byte 0\n" }
  })
}

test "a writer that has waited for its turn adds to the file that has the name now" {
  at_station(() => {
    stalled = start_slow_writer("a1")
    next = start_command(boarding("a2"))
    wait(1s)
    main_host().run_function(() => io.rename("log", "log.old"))
    stalled.signal(:kill)
    expect next.wait_for_exit(1s) == 0 and ids_listed() == ["a2"]
  })
}
