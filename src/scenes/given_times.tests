// Giving a new movement its time, by --at or --ago.
import json
import time
import server/scenarios { CommandResult, read_file, run_command, start_command, wait, write_file }
import ../samples { framed, sample, timed, typed_up_ashore }
import ./station {
  at_station, boarding, log_text, not_a_time, refusal, rows_at, set_clock, start_slow_writer,
}

with scenarios

test "a given time is kept in the movement in UTC, beside when it was recorded" {
  at_station(() => {
    set_clock("05:40")
    write_file("log", framed(typed_up_ashore()))
    expect run_command(
      "add log boarding --id b1 --pilot Bo --ship Gull --at 2025-03-03T23:30-03:30"
    ).exit_code == 0
    expect log_text().ends_with(`"remark":"","at":"2025-03-04T03:00:00Z"}}` + "\n")
    expect run_command("list log").stdout
      .ends_with("2025-03-04T03:00:00Z\tb1\tboarding\tBo\tGull\t\t\t2025-03-04T05:40:00Z\n")
  })
}

test "add refuses what isn't a time, or is one that no record can hold" {
  at_station(() => {
    expect run_command("{boarding("a1")} --at={each("", "2025-03-04T03:10", "2025-02-29T03:10Z")}")
      == refusal("--at {not_a_time}")
    expect run_command(
      "{boarding("a1")} --at {each("0000-01-01T00:00+00:01", "9999-12-31T23:59-00:01")}"
    ) == refusal("--at: is too far in the past or the future to be recorded")
    expect read_file("log") is none
  })
}

test "a new movement can be in the clock's own second, and no later" {
  at_station(() => {
    if each(false, true) { write_file("log", sample("old").framed()) }
    before = read_file("log")
    set_clock("05:00:00.500")
    at = each("2025-03-04T05:00:01Z", "2025-03-04T04:01-01:00", "2999-03-04T06:00Z")
    expect run_command("{boarding("a1")} --at {at}") == CommandResult {
      exit_code: 2,
      stderr: "harborlog: not recorded: --at is in the future. "
        + "The station's clock says 2025-03-04T05:00:00Z\n",
    }

    expect read_file("log") == before
    expect run_command("{boarding("a1")} --at 2025-03-04T06:00+01:00").exit_code == 0
  })
}

test "a movement's time is exactly its SPAN before it's recorded, even across midnight" {
  at_station(() => {
    set_clock(each("00:10:07", "00:10:07.750"))
    (span, at) = each(
      ("1m", "2025-03-04T00:09:07Z"),
      ("20m", "2025-03-03T23:50:07Z"),
      ("1h30m", "2025-03-03T22:40:07Z"),
      ("24h", "2025-03-03T00:10:07Z"),
    )
    expect run_command("{boarding("a1")} --ago {span}")
      == CommandResult { stdout: "confirmed a1 at byte 0\n" }
    expect run_command("list log").stdout
      == "{at}\ta1\tboarding\tAnn\tSkua\t\t\t2025-03-04T00:10:07Z\n"

    ending = `"remark":"","at":` + json.quote(at) + "}}\n"
    expect log_text().ends_with(ending)
    expect run_command("list log --json").stdout.ends_with(ending)
  })
}

test "a writer that has waited for its turn counts its SPAN back from then" {
  at_station(() => {
    stalled = start_slow_writer("a1")
    patient = start_command("{boarding("a2")} --ago 20m --wait 5m")
    wait(1m)
    set_clock("05:00")
    stalled.signal(:kill)
    expect patient.wait_for_exit(1s) == 0
    expect run_command("list log").stdout
      == "2025-03-04T04:40:00Z\ta2\tboarding\tAnn\tSkua\t\t\t2025-03-04T05:00:00Z\n"
  })
}

test "a wrong SPAN is refused, as is one beside --at, and neither touches the log" {
  at_station(() => {
    if each(false, true) { write_file("log", sample("old").framed()) }
    before = read_file("log")
    span = each("''", "20", "0m", "1.5h", "30s", "24h1m", "-5m", "'1h 30m'")
    expect run_command("{boarding("a1")} --ago {span}")
      == refusal("--ago has to be whole hours, minutes or both, from 1m to 24h, as in 20m or 1h30m")
    expect run_command("{boarding("a1")} --ago 20m --at 2025-03-04T06:00Z")
      == refusal("--ago and --at can't both be given")
    expect read_file("log") == before
  })
}

test "the board and a period take a time from --ago as they take one from --at" {
  at_station(() => {
    log = timed(sample("a1"), "05:00").framed()
    write_file("log", log)
    set_clock("07:00")
    expect run_command("add log departure --id a2 --pilot Ann --ship Skua --ago 1h30m")
      == CommandResult { stdout: "confirmed a2 at byte {log.size}\n" }
    expect run_command("aboard log") == CommandResult { stdout: "No pilot is aboard.\n" }
    expect rows_at("05:29:59") == ["Ann Skua"]
    expect rows_at("05:30").is_empty()
    expect run_command("list log --from 2025-03-04T05:30Z --to 2025-03-04T05:30:01Z").stdout
      == "2025-03-04T05:30:00Z\ta2\tdeparture\tAnn\tSkua\t\t\t2025-03-04T07:00:00Z\n"
  })
}

test "a movement with --ago keeps its own time after a clock that ran ahead" {
  at_station(() => {
    var ahead = sample("b2", :boarding, "Bo", "Tern")
    ahead.recorded = time.parse("2999-03-04T05:00:00Z") else panic("no time")
    write_file("log", ahead.framed())
    expect run_command("add log boarding --id b1 --pilot Bo --ship Gull --ago 24h")
      == CommandResult { stdout: "confirmed b1 at byte {ahead.framed().size}\n" }
    expect run_command("aboard log").stdout.lines() == [
      "PILOT  ABOARD  LATEST    PLACE  TIME",
      "Bo     Tern    boarding         2999-03-04T05:00:00Z",
    ]
  })
}
