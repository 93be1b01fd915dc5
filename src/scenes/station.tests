// What the tests in this folder share. Each runs the real main on a simulated station computer,
// where the log is the file `log`.
import system
import server/scenarios {
  CommandResult, HostProcess, main_host, read_file, read_file_bytes, run_command, start_command,
  wait,
}
import ../main
import ../samples { on_the_day }

pub fn at_station(scene: fn()) { scenarios.run(main.main, autostart: false, scene) }

// Moves the station's clock to a time on 2025-03-04. It only moves by whole milliseconds.
pub fn set_clock(clock: Str) {
  now = main_host().run_function(() => Clock.now())
  scenarios.move_clock(on_the_day(clock) - now.round_down(1ms))
}

// How a program is given these bytes as an argument, which needn't be UTF-8.
pub fn argument(bytes: [u8]) -> Text { system.decode_file_name(bytes) }

pub fn latin_1_name() -> Text { argument(['J', 0xf6, 'r', 'n']) }

pub fn boarding(id: Str, pilot: Str = "Ann", ship: Str = "Skua") -> Text {
  "add log boarding --id {id} --pilot '{pilot}' --ship '{ship}'"
}

// Starts a writer that stops for an hour partway through its record.
pub fn start_slow_writer(id: Str) -> HostProcess {
  process = start_command("{boarding(id)} --dribble 1h")
  wait(1s)
  process
}

pub fn log_size() -> Size { (read_file_bytes("log") else []).size }

pub fn log_text() -> Text { read_file("log") else "" }

pub fn ids_listed() -> List<Text> {
  run_command("list log").stdout.lines().map(line => copy (line.split('\t').get(1) else ""))
}

// The pilot and the ship in each row of the last board that was printed.
pub fn rows_in(output: Str) -> List<Text> {
  lines = output.lines()
  top = lines.find_last_where(line => line.starts_with("PILOT") or line == "No pilot is aboard.")
  rows = lines[(top else panic("no board")) + 1..]
  rows[..rows.find("") else rows.size].map(row => row.words().list()[..2].join(" "))
}

pub fn rows_at(clock: Str) -> List<Text> {
  rows_in(run_command("aboard log --at 2025-03-04T{clock}Z").stdout)
}

pub fn refusal(reason: Str) -> CommandResult {
  CommandResult { exit_code: 2, stderr: "harborlog: {reason} (see --help)\n" }
}

pub fn id_is_taken(id: Str, position: Size) -> CommandResult {
  CommandResult {
    exit_code: 4,
    stderr: "harborlog: not recorded: a different movement at byte {position} has the id {id}\n",
  }
}

pub const not_a_time =
  "has to be a real date and time with Z or an offset, as in 2025-03-04T03:10+01:00"
