// Adding a movement, and adding it again.
import json
import tasks
import time
import server/scenarios {
  CommandResult, check_concurrent, read_file, read_file_bytes, run_command, write_file,
}
import ../frame
import ../movements
import ../samples { first_boarding, framed, sample, typed_up_ashore, with_forged_remark }
import ./station { at_station, boarding, id_is_taken, ids_listed, log_text, set_clock }

with scenarios

test "each movement is added as one frame, and confirmed" {
  at_station(() => {
    expect run_command(boarding("a1")) == CommandResult { stdout: "confirmed a1 at byte 0\n" }
    expect run_command(boarding("a2")) == CommandResult { stdout: "confirmed a2 at byte 154\n" }
    log = log_text()
    expect log.size == 308 and log.lines().all(line => line.starts_with("\u{1e}00000086 "))
  })
}

test "a retry is confirmed, and adds nothing" {
  at_station(() => {
    // JSON has to escape the second id.
    id = each("a1", `a"é`)
    write_file("log", framed([sample("a10"), sample(id), sample("b")]))
    before = read_file("log")
    expect run_command(boarding("'{id}'"))
      == CommandResult { stdout: "confirmed {id} at byte 152 (already recorded)\n" }
    expect read_file("log") == before
  })
}

test "a retry is known however another program has spelled its id in JSON" {
  at_station(() => {
    (id, spelling) = each(("é1", `\u00e91`), ("é1", `\u00E9\u0031`), ("a/1", `a\/1`))
    payload = json.encode(sample("ID")).replace("ID", spelling)
    write_file("log", frame.encode(payload))
    expect run_command(boarding(id))
      == CommandResult { stdout: "confirmed {id} at byte 0 (already recorded)\n" }
    expect run_command(boarding(id, ship: "Tern")).exit_code == 4
    expect ids_listed() == [id]
  })
}

test "a retry is known in another program's record that leaves out the place and the remark" {
  at_station(() => {
    payload = `{"recorded":"2025-03-04T05:00:00Z","movement":{"id":"\u00e5\/1","kind":"boarding",`
      + `"pilot":"Ann","ship":"Skua"}}`
    write_file("log", frame.encode(payload))
    expect run_command(boarding("å/1"))
      == CommandResult { stdout: "confirmed å/1 at byte 0 (already recorded)\n" }
  })
}

test "an id can't be used for a different movement" {
  at_station(() => {
    _ = run_command(boarding("a1"))
    before = read_file("log")
    changed = each(
      boarding("a1", pilot: "Bo"),
      boarding("a1", ship: "Tern"),
      "{boarding("a1")} --place B4",
      "{boarding("a1")} --remark late",
    )
    expect run_command(changed) == id_is_taken("a1", 0)

    expect read_file("log") == before
  })
}

test "a retry has to spell its names exactly, though the board would match them" {
  at_station(() => {
    write_file("log", sample("a1", ship: "Nordic Star").framed())
    ship = each("Nordic  Star", "Nordic Star\u{200b}", "Nordıc Star")
    expect run_command(boarding("a1", ship: ship)) == id_is_taken("a1", 0)
  })
}

test "an id in a fragment, a remark or a name isn't taken for a record of it" {
  at_station(() => {
    torn = sample("forged").framed()
    write_file("log", concat([
      framed([with_forged_remark("a"), sample("b", ship: "forged")]),
      torn[..torn.size - 1],
    ]))
    expect run_command(boarding("forged")).exit_code == 0
    expect ids_listed() == ["a", "b", "forged"]
  })
}

test "a retry has to give the same instant, however it's written and whatever the clock says" {
  at_station(() => {
    log = framed(typed_up_ashore())
    write_file("log", log)
    set_clock(each("06:00", "01:00"))
    position = typed_up_ashore()[0].framed().size
    same = each("2025-03-04T02:10Z", "2025-03-04T03:10+01:00", "2025-03-03T22:40:00-03:30")
    expect run_command("{boarding("a1")} --at {same}")
      == CommandResult { stdout: "confirmed a1 at byte {position} (already recorded)\n" }

    others: [Str] = ["", "--at 2025-03-04T02:10:01Z", "--at 2025-03-04T02:10+01:00"]
    for other in others {
      expect run_command("{boarding("a1")} {other}") == id_is_taken("a1", position)
    }

    // This was recorded at that very time, but with no --at.
    expect run_command("{boarding("a3", ship: "Tern")} --at 2025-03-04T05:00Z").exit_code == 4
    expect read_file_bytes("log") == log
  })
}

test "a retry has to give the same SPAN, however it's written and whatever the clock says" {
  at_station(() => {
    set_clock("05:00:00.750")
    expect run_command("{boarding("a1")} --ago 90m").exit_code == 0
    before = read_file("log")
    set_clock(each("05:00:01", "05:01", "23:00", "01:00"))
    expect run_command(
      "{boarding("a1")} {each("--ago 90m", "--ago 1h30m", "--at 2025-03-04T03:30Z")}"
    ) == CommandResult { stdout: "confirmed a1 at byte 0 (already recorded)\n" }

    others: [(Str, Str)] = [
      ("Skua", ""),
      ("Skua", "--ago 89m"),
      ("Skua", "--ago 91m"),
      ("Tern", "--ago 90m"),
    ]
    for (ship, span) in others {
      expect run_command("{boarding("a1", ship: ship)} {span}") == id_is_taken("a1", 0)
    }

    expect read_file("log") == before
  })
}

fn two_boardings() -> List<u8> {
  first_boarding() + frame.encode(
    `{"recorded":"2025-03-04T05:10:00Z","movement":{"id":"b1","kind":"boarding",`
      + `"pilot":"Bo","ship":"Tern","place":"","remark":"","at":"2025-03-04T04:50:00Z"}}`
  )
}

test "a retry can give as a SPAN what the log has as a time" {
  at_station(() => {
    write_file("log", two_boardings())
    expect run_command("{boarding("b1", "Bo", "Tern")} --ago 0h20m")
      == CommandResult { stdout: "confirmed b1 at byte 147 (already recorded)\n" }
    expect run_command("{boarding("b1", "Bo", "Tern")} --ago 21m") == id_is_taken("b1", 147)
  })
}

test "a retry writes a record again that lacked only its last byte" {
  at_station(() => {
    log = two_boardings()
    write_file("log", log[..log.size - 1])
    expect run_command("{boarding("b1", "Bo", "Tern")} --at 2025-03-04T04:50Z")
      == CommandResult { stdout: "confirmed b1 at byte 320\n" }
    expect run_command("check log") == CommandResult {
      stdout: """
        fragment at byte 147 (173 bytes): its writer never finished
        2 movements, 1 fragment, 0 damaged stretches

        """,
    }
  })
}

test "--ago is no retry of a movement with no given time, even one from the year 0" {
  at_station(() => {
    recorded = each("2025-03-04T04:40:00Z", "0000-01-01T00:00:00Z")
    moment = time.parse(recorded) else panic("no time")
    write_file("log", movements.Record { ..sample("a1"), recorded: moment }.framed())
    expect run_command("list log").stdout.starts_with(recorded)
    set_clock("05:00")
    expect run_command("{boarding("a1")} --ago 20m").exit_code == 4
  })
}

test "two writers at once act as if one ran after the other" {
  at_station(() => {
    second = each(boarding("a1"), boarding("a2"), boarding("a1", ship: "Tern"))
    check_concurrent(boarding("a1"), second, reads: ["list log"], busy: ["busy"])
  })
}

test "two writers at once who spell one time differently add one movement" {
  at_station(() => {
    set_clock("06:00")
    times: [Str] = ["2025-03-04T02:10Z", "2025-03-04T03:10:00+01:00"]
    results =
      simulate(only: [], () => tasks.map(times, at => run_command("{boarding("a1")} --at {at}")))
    expect results.map(result => copy result.stdout).sorted()
      == ["confirmed a1 at byte 0\n", "confirmed a1 at byte 0 (already recorded)\n"]
    expect ids_listed() == ["a1"]
  })
}
