// Writers that are killed, and power cuts.
import file_details
import io
import sim
import tasks
import server/scenarios { main_host, power_loss, run_command, start_command, wait }
import ./station { at_station, boarding, ids_listed }

with scenarios

// Runs three writers at once, two of them with the same movement, and then retries those that got
// no confirmation.
fn write_and_retry(except: sim.FaultKind) {
  expect run_command(boarding("old")).exit_code == 0
  ids: [Str] = ["a1", "a1", "a2"]
  results = simulate(except: [except], () => tasks.map(ids, id => run_command(boarding(id))))

  listed = ids_listed()
  for i, result in results {
    if result.stdout.starts_with("confirmed") { expect listed.has(ids[i]) }
  }

  for i, result in results {
    if result.exit_code != 0 { expect run_command(boarding(ids[i])).exit_code == 0 }
  }
}

// Disk errors and power cuts together can lose a movement, so disk_errors.tests has those.
test "kills and power cuts lose nothing confirmed, and no retry appears twice" {
  at_station(() => {
    write_and_retry(except: :error)
    power_loss()
    expect ids_listed().sorted() == ["a1", "a2", "old"]
  })
}

test "kills and disk errors lose nothing confirmed, and no retry appears twice" {
  at_station(() => {
    write_and_retry(except: :power_loss)
    expect ids_listed().sorted() == ["a1", "a2", "old"]
  })
}

test "writers at once with one SPAN add one movement, despite kills, power cuts and late retries" {
  at_station(() => {
    spans: [Str] = ["90m", "1h30m"]
    results = simulate(
      except: [:error],
      () => tasks.map(spans, span => run_command("{boarding("a1")} --ago {span}")),
    )
    expect results.all(result => result.exit_code != 4)

    wait(5m)
    retry = run_command("{boarding("a1")} --ago 90m")
    expect retry.exit_code == 0
    if results.any(result => result.stdout.starts_with("confirmed")) {
      expect retry.stdout.ends_with("(already recorded)\n")
    }

    power_loss()
    expect ids_listed() == ["a1"]
  })
}

test "the first movement of a new log outlasts a kill and a power cut" {
  at_station(() => {
    first = simulate(except: [:error], () => run_command(boarding("a1")))
    if first.exit_code != 0 { expect run_command(boarding("a1")).exit_code == 0 }
    power_loss()
    expect ids_listed() == ["a1"]
  })
}

test "a log that's created through a link outlasts a power cut" {
  at_station(() => {
    main_host().run_function(() => {
      io.make_folders("store")
      file_details.make_symlink("store/real", "log")
      io.sync(".")
    })

    expect run_command(boarding("a1")).exit_code == 0
    expect run_command(boarding("a2")).exit_code == 0
    power_loss()
    expect ids_listed() == ["a1", "a2"]
  })
}

// The ways in which the name `log` can lead to a file that isn't there yet.
type Route = direct | link_beside | link_elsewhere | two_links | linked_folder

fn lay_out(route: Route) {
  main_host().run_function(() => {
    io.make_folders("store")
    io.make_folders("between")
    match route {
      :direct => {}
      :link_beside => file_details.make_symlink("real", "log")
      :link_elsewhere => file_details.make_symlink("store/real", "log")
      :two_links => {
        file_details.make_symlink("between/next", "log")
        file_details.make_symlink("../store/real", "between/next")
      }
      :linked_folder => {
        file_details.make_symlink("between/folder/real", "log")
        file_details.make_symlink("../store", "between/folder")
      }
    }

    io.sync(".")
    io.sync("between")
  })
}

// What happens to the writer that creates the log.
type Creator = finishes | killed_partway | killed_before_its_flush

test "what's confirmed outlasts a power cut, however the log is reached and was created" {
  at_station(() => {
    lay_out(each(Route.all))
    creator = each(Creator.all)
    if creator != :finishes {
      killed = start_command("{boarding("a1")} --dribble 1s")
      expect scenarios.becomes_true(5m, () => {
        written = main_host().run_function(() => io.read("log") catch _ { [] })
        if creator == :killed_partway { written.size > 0 } else { written.ends_with("\n") }
      })

      killed.signal(:kill)
    }

    expect run_command(boarding("a1")).exit_code == 0
    power_loss()
    expect ids_listed() == ["a1"]
  })
}
