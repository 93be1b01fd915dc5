// When two names of a pilot or a ship are the same name. README.md gives the rule and its limit.
import unicode

const dot_above = "\u{307}"

// Names match if they have the same key. A key is never stored or shown.
pub fn key(name: Str) -> Text {
  // Most names need neither step, and doing both anyway would double the time that `aboard` takes.
  folded = if is_tidy(name) { unicode.name_key(name) } else { unicode.name_key(tidied(name)) }
  if folded.contains("ı") or folded.contains(dot_above) { with_plain_i(folded) } else { folded }
}

// Whether it has nothing invisible, and no white space but single spaces.
fn is_tidy(name: Str) -> Bool {
  not name.contains("  ")
    and name.chars.all(c => c is ' '..='~' or not (c.is_space() or unicode.is_default_ignorable(c)))
}

// Invisible characters go first, since one may be inside a run of spaces.
fn tidied(name: Str) -> Text {
  var visible = ""
  for c in name.chars {
    if not unicode.is_default_ignorable(c) { visible.push_char(c) }
  }

  unicode.words(visible).join(" ")
}

// `name_key` leaves ı as it is, and turns İ into an i and a dot above. Any marks that the letter
// has below it come before that dot.
fn with_plain_i(folded: Str) -> Text {
  var plain = "", is_on_i = false
  for c in unicode.nfd(folded).chars {
    if is_on_i and c == '\u{307}' { continue }
    is_on_i = c is 'i' | 'ı' or (is_on_i and sorts_before_a_dot(c))
    plain.push_char(if c == 'ı' { 'i' } else { c })
  }

  unicode.nfc(plain)
}

fn sorts_before_a_dot(c: Char) -> Bool { not unicode.nfd("{dot_above}{c}").starts_with(dot_above) }
