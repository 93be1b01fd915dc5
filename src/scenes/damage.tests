// How fragments and damage are told apart, reported and stepped past.
import server/scenarios { CommandResult, run_command, write_file }
import ../samples { first_boarding, framed, sample }
import ./station { at_station, boarding, ids_listed }

with scenarios

// A writer was killed here, with 600 bytes or so still to write.
const long_fragment = "\u{1e}00000269 2708ff87 \{\"recorded\":\"2025-03-04T05:10:00Z\""

test "a writer carries on after a fragment, and leaves it where it is" {
  at_station(() => {
    torn = sample("torn").framed()
    write_file("log", torn[..torn.size - 1])
    expect run_command(boarding("a1")).stdout == "confirmed a1 at byte 152\n"
    expect ids_listed() == ["a1"]
    expect run_command("check log") == CommandResult {
      stdout: """
        fragment at byte 0 (152 bytes): its writer never finished
        1 movement, 1 fragment, 0 damaged stretches

        """,
    }
  })
}

test "damage is reported with its position, and what follows is listed" {
  at_station(() => {
    var log = framed([sample("a"), sample("b"), sample("c")])
    log[200] ^= 1
    write_file("log", log)
    damage = "DAMAGE at byte 150 (150 bytes): not a readable record\n"
    expect run_command("list log") == CommandResult {
      exit_code: 1,
      stdout: """
        1970-01-01T00:00:00Z\ta\tboarding\tAnn\tSkua\t\t\t1970-01-01T00:00:00Z
        1970-01-01T00:00:00Z\tc\tboarding\tAnn\tSkua\t\t\t1970-01-01T00:00:00Z

        """,
      stderr: "harborlog: {damage}",
    }

    expect run_command("check log") == CommandResult {
      exit_code: 1,
      stdout: "{damage}2 movements, 0 fragments, 1 damaged stretch\n",
    }
  })
}

test "damage is reported wherever it is, whatever time is asked for" {
  at_station(() => {
    write_file("log", concat([sample("a").framed(), "junk"]))
    (command, stdout) = each(
      ("aboard log --at 1969-01-01T00:00Z", "No pilot is aboard.\n"),
      ("list log --to 1969-01-01T00:00Z", ""),
      ("list log --from 2025-03-04T00:00Z --to 2025-03-03T00:00Z", ""),
    )
    expect run_command(command) == CommandResult {
      exit_code: 1,
      stdout,
      stderr: "harborlog: DAMAGE at byte 150 (4 bytes): not a readable record\n",
    }
  })
}

test "zeros that begin inside a fragment, and cover a departure, are damage" {
  at_station(() => {
    wiped = List.filled(195, each(u8(0), 0xff))
    write_file("log", concat([first_boarding(), long_fragment, wiped]))
    damage = "DAMAGE at byte 147 (248 bytes): not a readable record\n"
    expect run_command("check log") == CommandResult {
      exit_code: 1,
      stdout: "{damage}1 movement, 0 fragments, 1 damaged stretch\n",
    }

    expect run_command("add log departure --id a2 --pilot Ann --ship Skua --at 2025-03-04T06:00Z")
      == CommandResult { stdout: "confirmed a2 at byte 395\n" }
    expect run_command("aboard log") == CommandResult {
      exit_code: 1,
      stdout: "No pilot is aboard.\n",
      stderr: "harborlog: {damage}",
    }
  })
}

test "one zero makes a fragment damage, but an escaped one or half a letter doesn't" {
  at_station(() => {
    write_file("log", concat([
      first_boarding(),
      "{long_fragment},\"movement\":\{\"remark\":\"nul \\u0000 in a long J",
      "ö".bytes[..1],
      "{long_fragment},\"movem\0nt\":\{\"id\":\"b1\",\"kind\":\"boarding\",\"pilot",
      sample("a2", :departure).framed(),
    ]))
    expect run_command("check log") == CommandResult {
      exit_code: 1,
      stdout: """
        fragment at byte 147 (99 bytes): its writer never finished
        DAMAGE at byte 246 (100 bytes): not a readable record
        2 movements, 1 fragment, 1 damaged stretch

        """,
    }
  })
}
