// A disk that refuses a write or a flush.
//
// If a flush fails and its bytes stay in the file, they read as if they were on the disk, and no
// later run can tell that they aren't. `count_lost` holds the loss to what README.md's Limits says.
import io
import tasks
import server/scenarios {
  CommandResult, main_host, power_loss, read_file, run_command, set_disk_fault, start_command,
}
import ./station { at_station, boarding, ids_listed, log_size, log_text }

with scenarios

const block_size = 4096

fn has_unsaved_bytes() -> Bool { main_host().edit_disk(disk => disk.has_lost_writes()) }

// Each gap is how many changes to the disk work before the next one fails.
fn fail_changes(take gaps: List<Int>) { main_host().edit_disk(disk => disk.failing_changes = gaps) }

fn fail_next_flush() { main_host().edit_disk(disk => disk.failing_syncs = 1) }

data Confirmation { id: Text, remark_size: Size, position: Int }

fn confirmation_in(result: CommandResult, id: Str, remark_size: Size = 0) -> Confirmation? {
  ["confirmed", _, "at", "byte", digits, ..] = result.stdout.words().list() else return none
  Confirmation { id, remark_size, position: try digits.to_int() }
}

fn confirm(id: Str, remark_size: Size = 0) -> Confirmation {
  result = run_command("{boarding(id)} --remark={"x".repeat(remark_size)}")
  confirmation_in(result, id, remark_size) else panic("not confirmed: {result}")
}

// Its record ends just before a block does, so that the next one begins a new block.
fn fill_first_block() -> Confirmation { confirm("old", 3850) }

// Adds movements until the last of them is more than a block away, and then cuts the power. Only
// those that begin from `unsaved_start` to a block past `unsaved_end` may be lost. If any are, that
// has to show as damage, and retrying them has to mend it. Returns how many were lost.
fn count_lost(earlier: [Confirmation], unsaved_start: Size, unsaved_end: Size?) -> Size {
  confirmed = earlier + List.filled_by(5, i => confirm("later{i}", 1000))
  power_loss()

  listed = ids_listed()
  lost = confirmed.filter(each => not listed.has(each.id))
  for each in lost {
    expect unsaved_end is some(end) and unsaved_start <= each.position < end + block_size
  }

  if not lost.is_empty() {
    expect run_command("check log").exit_code == 1
    for each in confirmed { _ = confirm(each.id, each.remark_size) }
    power_loss()
  }

  expect ids_listed().sorted() == confirmed.map(each => copy each.id).sorted()
  lost.size
}

test "nothing is confirmed if the disk refuses it" {
  at_station(() => {
    set_disk_fault(each(:full, :error))
    result = run_command(boarding("a1"))
    expect result.exit_code == 3 and result.stdout == ""
  })
}

test "after one failed write or flush, the retry outlasts a power cut" {
  at_station(() => {
    changes_that_work = each(0..8)
    fail_changes([changes_that_work])
    first = run_command(boarding("a1"))
    fail_changes([])
    if changes_that_work == 7 { expect first.exit_code == 0 }  // So no change was left out.

    if first.exit_code != 0 { expect run_command(boarding("a1")).exit_code == 0 }
    power_loss()
    expect ids_listed() == ["a1"]
  })
}

test "a record whose flush failed is taken back" {
  at_station(() => {
    fail_next_flush()
    expect run_command(boarding("a1")).exit_code == 3
    expect read_file("log") == ""
  })
}

test "of any two disk errors, only a failed flush and then a failed cut lose anything" {
  at_station(() => {
    old_one = confirm("old", each(0, 3850, 3941))
    start = log_size()

    // A writer writes, flushes the file and flushes its folder. It cuts right after a failure.
    gaps: List<Int> = [each(0..4), each(0..4)]
    fail_changes(gaps)
    _ = run_command(boarding("a1"))
    _ = run_command(boarding("a1"))
    fail_changes([])

    end = if gaps == [1, 0] { some(log_size()) } else { none }
    _ = count_lost([old_one, confirm("a1")], start, end)
  })
}

test "a failed flush can lose what a killed writer left, but nothing far from it" {
  at_station(() => {
    old_one = fill_first_block()
    start = log_size()

    // It's killed in the pause between its last write and its flush.
    killed = start_command("{boarding("a1")} --dribble 1s")
    expect scenarios.becomes_true(1m, () => log_text().ends_with("\}\n") and log_size() > start)
    killed.signal(:kill)
    end = log_size()

    fail_next_flush()
    expect run_command(boarding(each("a1", "a2"))).exit_code == 3
    expect count_lost([old_one, confirm("a1"), confirm("a2")], start, end) > 0
  })
}

test "a disk error with any other fault loses only what's near bytes that it left unsaved" {
  set_time_limit(120s)
  at_station(() => {
    old_one = fill_first_block()
    start = log_size()

    // A simulation mostly tries one fault at a time, so the disk error is set by hand.
    fail_changes([each(0..3)])
    ids: [Str] = ["a1", "a2"]
    outcomes =
      simulate(() => tasks.map(ids, id => (run_command(boarding(id)), has_unsaved_bytes())))
    fail_changes([])
    end = if outcomes.any(outcome => outcome.1) { some(log_size()) } else { none }

    var confirmed: List<Confirmation> = [old_one]
    for i, id in ids {
      confirmed.push(confirmation_in(outcomes[i].0, id) else confirm(id))
    }

    _ = count_lost(confirmed, start, end)
  })
}

test "a copy that's made after a disk error has all that was confirmed" {
  at_station(() => {
    _ = fill_first_block()
    fail_changes([1, 0])
    expect run_command(boarding("a1")).exit_code == 3 and has_unsaved_bytes()
    _ = confirm("a1")
    main_host().run_function(() => io.save("log", io.read("log")))
    _ = confirm("a2")
    power_loss()
    expect ids_listed() == ["old", "a1", "a2"]
  })
}
