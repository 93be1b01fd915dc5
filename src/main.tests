// These tests run the real main on a simulated machine.
import server/scenarios { CommandResult, read_file, run_command, set_disk_fault, write_file }
import ./movements
import ./samples { sample, with_forged_remark }

fn at_station(scene: fn()) { scenarios.run(main, autostart: false, scene) }

fn boarding(id: Str) -> Text { "add log boarding --id {id} --pilot Ann --ship Skua" }

test "each movement is added as one frame, and confirmed" with scenarios {
  at_station(() => {
    expect run_command(boarding("a1")) == CommandResult { stdout: "confirmed a1 at byte 0\n" }
    expect run_command(boarding("a2")) == CommandResult { stdout: "confirmed a2 at byte 154\n" }
    log = read_file("log") else ""
    expect log.size == 308 and log.lines().all(line => line.starts_with("\u{1e}00000086 "))
  })
}

test "a movement needs an id, a kind and names" with scenarios {
  at_station(() => {
    result = run_command(
      each(
        "add log boarding --pilot Ann --ship Skua",
        "add log sinking --id a1 --pilot Ann --ship Skua",
        "add log boarding --id= --pilot Ann --ship Skua",
        "add log boarding --id a1 --pilot= --ship Skua",
      )
    )
    expect result.exit_code == 2 and read_file("log") is none
  })
}

test "nothing is confirmed if the disk refuses it" with scenarios {
  at_station(() => {
    set_disk_fault(each(:full, :error))
    result = run_command(boarding("a1"))
    expect result.exit_code == 3 and result.stdout == ""
  })
}

fn ids_listed() -> List<Text> {
  run_command("list log").stdout.lines().map(line => copy (line.split('\t').get(1) else ""))
}

test "a writer carries on after a fragment, and leaves it where it is" with scenarios {
  at_station(() => {
    torn = sample("torn").framed()
    write_file("log", torn[..torn.size - 1])
    expect run_command(boarding("a1")).stdout == "confirmed a1 at byte 152\n"
    expect ids_listed() == ["a1"]
    expect run_command("check log") == CommandResult {
      stdout: """
        fragment at byte 0 (152 bytes): its writer never finished
        1 movement, 1 fragment, 0 damaged stretches

        """,
    }
  })
}

test "damage is reported with its position, and what follows is listed" with scenarios {
  at_station(() => {
    var log = concat([sample("a").framed(), sample("b").framed(), sample("c").framed()])
    log[200] ^= 1
    write_file("log", log)
    damage = "DAMAGE at byte 150 (150 bytes): not a readable record\n"
    expect run_command("list log") == CommandResult {
      exit_code: 1,
      stdout: """
        1970-01-01T00:00:00Z\ta\tboarding\tAnn\tSkua\t\t
        1970-01-01T00:00:00Z\tc\tboarding\tAnn\tSkua\t\t

        """,
      stderr: "harborlog: {damage}",
    }

    expect run_command("check log") == CommandResult {
      exit_code: 1,
      stdout: "{damage}2 movements, 0 fragments, 1 damaged stretch\n",
    }
  })
}

test "a remark stays on its own line, and JSON gives it back exactly" with scenarios {
  at_station(() => {
    record = with_forged_remark("a1")
    write_file("log", record.framed())
    expect ids_listed() == ["a1"]
    expect movements.decode(run_command("list log --json").stdout) == record
  })
}

test "a missing log isn't taken for an empty one" with scenarios {
  at_station(() => {
    expect run_command(each("list log", "check log"))
      == CommandResult { exit_code: 2, stderr: "harborlog: \"log\": no such file or folder\n" }
  })
}
