// Keeps what a command prints out of its own log, where it would be damage.
import cli
import io
import ./command_line { text_options }
import ./exit_codes

// Returns the exit code if the command is refused, and none if it may go ahead.
pub fn refuse_if_sent_to(log: Path) -> u8? {
  into_log = leading_to([log])
  if into_log.output or into_log.errors { refuse(into_log) } else { none }
}

// Prints help to standard output, or a complaint to standard error, unless that may be the log.
pub fn report_usage(stop: cli.Error) -> u8 {
  into_log = leading_to(possible_logs(stop))
  would_damage = if stop.reason is :help { into_log.output } else { into_log.errors }
  if would_damage { refuse(into_log) } else { cli.report(stop) }
}

// Which of standard output and standard error lead to the log.
data Streams { output: Bool, errors: Bool }

// Even the refusal is kept out of the log.
fn refuse(into_log: Streams) -> u8 {
  refusal = "harborlog: the output would go into the log, and damage it"
  if not into_log.errors {
    io.print_error(refusal)
  } else if not into_log.output {
    Console.print(refusal)
  }

  exit_codes.failed
}

fn leading_to(logs: [Path]) -> Streams {
  // It opens none of them.
  claim never uses files except [io.is_same_file]

  Streams {
    output: logs.any(log => leads_to("/dev/stdout", log)),
    errors: logs.any(log => leads_to("/dev/stderr", log)),
  }
}

// If the system won't say, the command goes ahead, and reports any trouble with the log itself.
fn leads_to(stream: Path, log: Path) -> Bool {
  io.is_same_file(stream, log) catch _ { false }
}

// On a command line that couldn't be read, the log may be any word but the command's name, and a
// movement's text. If options come before LOG, one that lacks its value may have taken even that.
fn possible_logs(stop: cli.Error) -> List<Path> {
  // A slip such as `--log=harbor.log` names the log after its `=`, so an option's parts count as
  // words too. That also lets `--id=a1` be known for a movement's text, just as `--id a1` is.
  words = Env.args().flat_map(word => {
    if word.starts_with("--") { [word] + word.split_settings("=") } else { [word] }
  })

  has_log_first = words.get(1) is some(second) and not second.starts_with("-")
  var logs = List<Path>()
  for at, word in words {
    is_command = at == 0 and word == stop.command
    is_text = has_log_first and at > 0 and text_options.has(words[at - 1])
    if not is_command and not is_text { logs.push("{word}") }
  }

  logs
}
