// How the live view follows a log that changes.
import io
import server/scenarios { main_host, run_command, start_command, wait, write_file }
import ../samples { framed, sample }
import ./emulator { Emulator }
import ./station { at_station, boarding, log_text, start_slow_writer }

with scenarios

test "the live view follows a stall, a kill, a retry and a restore" {
  at_station(() => {
    var terminal = Emulator.watching_the_log()
    expect terminal.shows_soon("CAN'T READ \"log\": no such file or folder")

    _ = run_command("add log boarding --id b1 --pilot Bo --ship Tern")
    expect terminal.shows_soon("Bo     Tern", 2s)
    backup = log_text()

    slow = start_slow_writer("a1")
    expect terminal.shows_soon("a record is being written at byte {backup.size}", 2s)
    expect terminal.text().contains("1 movement, 0 fragments")

    slow.signal(:kill)
    expect terminal.shows_soon("fragment at byte {backup.size}")
    expect not terminal.text().contains("being written") and not terminal.text().contains("Ann")

    _ = run_command(boarding("a1"))
    expect terminal.shows_soon("Ann    Skua")
    _ = run_command("add log departure --id b2 --pilot Bo --ship Tern")
    expect terminal.shows_soon("3 movements, 1 fragment")
    expect not terminal.text().contains("Bo     Tern")

    write_file("log", backup)
    expect terminal.shows_soon("1 movement, 0 fragments", 2s)
    expect terminal.text().contains("Bo     Tern") and not terminal.text().contains("Ann")
  })
}

test "off a terminal, the live view prints each entry once, and the board when it changes" {
  at_station(() => {
    write_file("log", "")
    view = start_command("watch log")
    wait(1s)
    write_file("log", concat(["junk", sample("a").framed()]))
    wait(1m)
    expect view.stdout() == """
      reading the log from its start

      No pilot is aboard.

      DAMAGE at byte 0 (4 bytes): not a readable record
      1970-01-01T00:00:00Z\ta\tboarding\tAnn\tSkua\t\t\t1970-01-01T00:00:00Z

      PILOT  ABOARD  LATEST    PLACE  TIME
      Ann    Skua    boarding         1970-01-01T00:00:00Z


      """
  })
}

test "the live view loses nothing from a backup that's copied back in parts" {
  at_station(() => {
    write_file("log", "")
    var terminal = Emulator.watching_the_log()
    backup = framed([sample("a"), sample("b", pilot: "Bo", ship: "Tern")])
    write_file("log", backup[..200])
    wait(2s)
    write_file("log", backup)
    wait(2s)
    expect terminal.text().contains("2 movements, 0 fragments, 0 damaged stretches")
    expect terminal.text().contains("Bo     Tern")
  })
}

test "the live view notices a restore that only mends an early record" {
  at_station(() => {
    later = List.filled_by(100, number => sample("a{number}"))
    backup = framed([sample("b", pilot: "Bo", ship: "Tern")] + later)
    var damaged = copy backup
    damaged[30] ^= 1
    write_file("log", damaged)
    var terminal = Emulator.watching_the_log()
    expect terminal.shows_soon("DAMAGE at byte 0", 2s)

    main_host().run_function(() => io.open_to_write("log").write_at(0, backup))
    expect terminal.shows_soon("101 movements, 0 fragments, 0 damaged stretches", 2s)
    expect terminal.text().contains("Bo     Tern")
  })
}
