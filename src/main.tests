// These tests run the real main on a simulated machine.
import server/scenarios { CommandResult, read_file, run_command, set_disk_fault }

fn at_station(scene: fn()) { scenarios.run(main, autostart: false, scene) }

fn boarding(id: Str) -> Text { "add log boarding --id {id} --pilot Ann --ship Skua" }

test "each movement is added as one frame, and confirmed" with scenarios {
  at_station(() => {
    expect run_command(boarding("a1")) == CommandResult { stdout: "confirmed a1 at byte 0\n" }
    expect run_command(boarding("a2")) == CommandResult { stdout: "confirmed a2 at byte 154\n" }
    log = read_file("log") else ""
    expect log.size == 308 and log.lines().all(line => line.starts_with("\u{1e}00000086 "))
  })
}

test "a movement needs an id, a kind and names" with scenarios {
  at_station(() => {
    result = run_command(
      each(
        "add log boarding --pilot Ann --ship Skua",
        "add log sinking --id a1 --pilot Ann --ship Skua",
        "add log boarding --id= --pilot Ann --ship Skua",
        "add log boarding --id a1 --pilot= --ship Skua",
      )
    )
    expect result.exit_code == 2 and read_file("log") is none
  })
}

test "nothing is confirmed if the disk refuses it" with scenarios {
  at_station(() => {
    set_disk_fault(each(:full, :error))
    result = run_command(boarding("a1"))
    expect result.exit_code == 3 and result.stdout == ""
  })
}
