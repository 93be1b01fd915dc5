// What `list` prints, for the whole log or for a period.
import json
import server/scenarios { CommandResult, run_command, write_file }
import ../frame
import ../movements
import ../samples { bo_boards_gull, framed, on_the_day, sample, timed, typed_up_ashore }
import ../times { Time }
import ./station { at_station, not_a_time, refusal }

with scenarios

test "list shows a movement's time first and when it was recorded last, in the log's order" {
  at_station(() => {
    write_file("log", framed(typed_up_ashore()[..3]))
    expect run_command("list log") == CommandResult {
      stdout: """
        2025-03-04T05:00:00Z\ta3\tboarding\tAnn\tTern\t\t\t2025-03-04T05:00:00Z
        2025-03-04T02:10:00Z\ta1\tboarding\tAnn\tSkua\t\t\t2025-03-04T05:10:00Z
        2025-03-04T03:40:00Z\ta2\tdeparture\tAnn\tSkua\t\tby launch\t2025-03-04T05:11:00Z

        """,
    }

    lines = run_command("list log --json").stdout.lines().map(line => copy line)
    expect lines[0].ends_with(`"remark":""}}`)
    expect lines[1].ends_with(`"remark":"","at":"2025-03-04T02:10:00Z"}}`)
  })
}

test "a record whose `at` isn't a time is listed as having none, and isn't damage" {
  at_station(() => {
    payload = json.encode(timed(sample("c1", :boarding, "Cy", "Puffin"), "05:30"))
    write_file("log", frame.encode(payload.replace(`"remark":""`, `"remark":"","at":"noon"`)))
    expect run_command("list log") == CommandResult {
      stdout: "2025-03-04T05:30:00Z\tc1\tboarding\tCy\tPuffin\t\t\t2025-03-04T05:30:00Z\n",
    }
  })
}

test "a day's sheet is sorted by time, and has its start but not its end" {
  at_station(() => {
    write_file("log", framed(typed_up_ashore() + [bo_boards_gull()]))
    expect run_command("list log --from 2025-03-04T03:40Z --to 2025-03-04T05:00:00Z")
      == CommandResult {
        stdout: """
          2025-03-04T03:40:00Z\ta2\tdeparture\tAnn\tSkua\t\tby launch\t2025-03-04T05:11:00Z
          2025-03-04T03:40:00Z\tc1\tboarding\tCy\tPuffin\t\t\t2025-03-04T05:31:00Z
          2025-03-04T04:20:00Z\tc2\tberthing\tCy\tPuffin\tB4\t\t2025-03-04T05:30:00Z
          2025-03-04T04:30:00Z\tb2\tdeparture\tBo\tGull\t\t\t2025-03-04T05:20:00Z

          """,
      }

    option = each("--from", "--to")
    expect run_command("list log {option} 2025-03-04") == refusal("{option} {not_a_time}")
  })
}

type Second = Int where 0 <= it <= 5
data Times { recorded: Second, has_fraction: Bool, at: Second? }

test "list prints just the period's movements by time, with ties in the log's order" (
  log: List<Times>,
  from: Second?,
  to: Second?,
) {
  at_station(() => {
    var records = List<movements.Record>()
    for number, Times { recorded, has_fraction, at } in log {
      var record =
        timed(sample("{number}"), "03:00:0{recorded}{if has_fraction { ".750" } else { "" }}")
      if at is some(second) { record.movement.at = Time.of(on_the_day("03:00:0{second}")) }
      records.push(record)
    }

    var period = "", expected = List<movements.Record>()
    if from is some(second) { period.add(" --from 2025-03-04T03:00:0{second}Z") }
    if to is some(second) { period.add(" --to 2025-03-04T04:00:0{second}+01:00") }
    for second in (from else 0)..(to else 6) {
      for number, each in log {
        if (each.at else each.recorded) == second { expected.push(records[number]) }
      }
    }

    if period == "" { expected = copy records }
    write_file("log", framed(expected))
    printed = [run_command("list log").stdout, run_command("list log --json").stdout]
    write_file("log", framed(records))
    expect run_command("list log{period}") == CommandResult { stdout: printed[0] }
    expect run_command("list log --json{period}") == CommandResult { stdout: printed[1] }
  })
}
