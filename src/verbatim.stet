// Text from the command line, exactly as it was given. A plain Text option won't do for anything
// that's stored: it has an escape for each byte that isn't UTF-8, and for any character that looks
// like such an escape.
import system

pub type Verbatim { pub readonly text: Text }

pub Verbatim is Shown {
  fn text(self) -> Text { @text }
}

pub Verbatim is FromText {
  misfit = "has to be UTF-8"

  fn read(argument: Str) -> Verbatim? {
    claim (result is not none) == is_utf8(system.raw_name_bytes(argument))
    claim if result is some(given) { given.text.bytes == system.raw_name_bytes(argument) }

    Verbatim { text: try system.raw_name_bytes(argument).into_text() }
  }
}
