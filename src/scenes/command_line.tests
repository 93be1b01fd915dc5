// The options that each command takes, and the log that it names.
import server/scenarios { CommandResult, read_file, run_command, write_file }
import ../command_line { text_options }
import ../samples { sample }
import ./station { at_station, boarding, latin_1_name, refusal }

with scenarios

test "a movement needs an id, a kind and names" {
  at_station(() => {
    result = run_command(
      each(
        "add log boarding --pilot Ann --ship Skua",
        "add log sinking --id a1 --pilot Ann --ship Skua",
        "add log boarding --id= --pilot Ann --ship Skua",
        "add log boarding --id a1 --pilot= --ship Skua",
      )
    )
    expect result.exit_code == 2 and read_file("log") is none
  })
}

test "an option with a value can't be given twice, even with one value, but a flag can" {
  at_station(() => {
    (command, option, first, second) = each(
      ("add log boarding --pilot Ann --ship Skua", "--id", "a1", "a2"),
      ("add log boarding --id a1 --ship Skua", "--pilot", "Ann", "Bo"),
      ("add log boarding --id a1 --pilot Ann", "--ship", "Skua", "Tern"),
      (boarding("a1"), "--place", "B4", "B5"),
      (boarding("a1"), "--remark", "''", "late"),
      (boarding("a1"), "--at", "2025-03-04T00:00Z", "2025-03-05T00:00Z"),
      (boarding("a1"), "--ago", "1h", "30m"),
      (boarding("a1"), "--wait", "10s", "1s"),
      (boarding("a1"), "--dribble", "0s", "1ms"),
      ("list log", "--from", "2025-03-04T00:00Z", "2025-03-05T00:00Z"),
      ("list log", "--to", "2025-03-04T00:00Z", "2025-03-05T00:00Z"),
      ("aboard log", "--at", "2025-03-04T00:00Z", "2025-03-05T00:00Z"),
      ("drill log", "--movements", "1", "2"),
      ("drill log", "--writers", "1", "2"),
    )
    if each(false, true) { write_file("log", sample("old").framed()) }
    before = read_file("log")
    expect run_command("{command} {option} {first} {option}{each(" ", "=")}{each(second, first)}")
      == refusal("{option} was given twice")
    expect read_file("log") == before
    expect run_command("list log --json --json") == run_command("list log --json")
  })
}

test "only add takes --ago, and its help shows it" {
  at_station(() => {
    expect run_command("{each("list", "aboard", "watch", "check", "drill")} log --ago 20m")
      == refusal("unknown option --ago")
    expect run_command("add --help").stdout.contains("--ago SPAN")
  })
}

test "`text_options` has just the options that add takes as text" {
  at_station(() => {
    help = run_command("add --help").stdout
    options = Set.of(help.words().filter(word => word.starts_with("--")).map(word => copy word))
    taking_text = options.keys().filter(option => {
      others = ["--id", "--pilot", "--ship"].filter(other => other != option)
      command = "add log boarding {others.map(other => "{other}=x").join(" ")}"
      run_command("{command} {option}={latin_1_name()}") == refusal("{option} has to be UTF-8")
    })

    expect taking_text.sorted() == text_options.map(option => copy option).sorted()
  })
}

test "a missing log isn't taken for an empty one" {
  at_station(() => {
    expect run_command(each("list log", "check log", "aboard log"))
      == CommandResult { exit_code: 2, stderr: "harborlog: \"log\": no such file or folder\n" }
  })
}

test "a drill won't touch a log that exists" {
  at_station(() => {
    write_file("log", sample("a").framed())
    expect run_command("drill log")
      == CommandResult { exit_code: 2, stderr: "harborlog: \"log\": it already exists\n" }
    expect read_file("log") == sample("a").framed().utf8()
  })
}
