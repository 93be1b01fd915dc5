// Finds out whether what a command prints would go into its own log.
import cli
import io
import ./command_line { text_options }

// Which of standard output and standard error lead to the log.
pub data Streams { output: Bool, errors: Bool }

pub fn leading_to(logs: [Path]) -> Streams {
  // It opens none of them.
  claim never uses files except [io.is_same_file]

  Streams {
    output: logs.any(log => leads_to("/dev/stdout", log)),
    errors: logs.any(log => leads_to("/dev/stderr", log)),
  }
}

// If the system won't say, the command goes ahead, and reports any trouble with the log itself.
fn leads_to(stream: Path, log: Path) -> Bool {
  io.is_same_file(stream, log) catch _ { false }
}

// On a command line that couldn't be read, the log may be any word but the command's name, and a
// movement's text. If options come before LOG, one that lacks its value may have taken even that.
pub fn possible_logs(stop: cli.Error) -> List<Path> {
  words = Env.args().flat_map(word => {
    if word.starts_with("--") { [word] + word.split_settings("=") } else { [word] }
  })

  has_log_first = words.get(1) is some(second) and not second.starts_with("-")
  var logs = List<Path>()
  for at, word in words {
    is_command = at == 0 and word == stop.command
    is_text = has_log_first and at > 0 and text_options.has(words[at - 1])
    if not is_command and not is_text { logs.push("{word}") }
  }

  logs
}
