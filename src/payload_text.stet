// The text that a frame's payload can be: UTF-8, with no control character but tab and CR. That's
// all there is to judge an unfinished payload by, since its checksum is of the whole.

// JSON escapes control characters, except where it takes them for white space. Of those, LF is a
// frame's end mark. `add` writes no tab or CR, but another program may.
fn is_forbidden_control(byte: u8) -> Bool { byte < ' ' and byte is not '\t' | '\r' }

pub spec fn is_valid(text: [u8]) -> Bool {
  is_utf8(text) and every byte in text { not is_forbidden_control(byte) }
}

pub fn can_be(text: [u8]) -> Bool {
  claim result == is_valid(text)

  text.utf8() is not none and text.all(byte => not is_forbidden_control(byte))
}

// Whether the text can have this byte after those three.
fn can_follow(three_back: u8, two_back: u8, one_back: u8, byte: u8) -> Bool {
  is_inside_character = one_back >= 0xc0 or two_back >= 0xe0 or three_back >= 0xf0
  if not is_inside_character {
    return byte is 0..=0x7f | 0xc2..=0xf4 and not is_forbidden_control(byte)
  }

  // UTF-8 has no overlong forms, no surrogates and nothing past U+10FFFF.
  match one_back {
    0xe0 => byte is 0xa0..=0xbf
    0xed => byte is 0x80..=0x9f
    0xf0 => byte is 0x90..=0xbf
    0xf4 => byte is 0x80..=0x8f
    else => byte is 0x80..=0xbf
  }
}

spec fn follows_in(text: [u8], at: Int) -> Bool {
  byte = text.get(at) else return false
  can_follow(text.get(at - 3) else 0, text.get(at - 2) else 0, text.get(at - 1) else 0, byte)
}

// Whether the bytes are valid as far as they go, which may be into the middle of a character.
pub spec fn is_valid_so_far(text: [u8]) -> Bool {
  every at in 0..text.size { follows_in(text, at) }
}

pub fn can_begin_with(text: [u8]) -> Bool {
  claim result == is_valid_so_far(text)

  var three_back: u8 = 0, two_back: u8 = 0, one_back: u8 = 0
  for at, byte in text {
    invariant three_back == (text.get(at - 3) else 0)
    invariant two_back == (text.get(at - 2) else 0)
    invariant one_back == (text.get(at - 1) else 0)

    if not can_follow(three_back, two_back, one_back, byte) { return false }
    (three_back, two_back, one_back) = (two_back, one_back, byte)
  }

  true
}

// `can_follow` accepts all of UTF-8, as is shown a character at a time.
proof fn utf8_can_follow(text: [u8], at: Int) {
  require is_utf8(text), 0 <= at < text.size, not is_forbidden_control(text[at])

  claim follows_in(text, at)

  spec width = utf8_width(text[0])
  if at >= width { utf8_can_follow(text[width..], at - width) }
}

pub proof fn valid_text_can_be_cut_anywhere(text: [u8], size: Int) {
  require is_valid(text), 0 <= size <= text.size

  claim is_valid_so_far(text[..size])

  prove every at in 0..size { follows_in(text[..size], at) } by { utf8_can_follow(text, at) }
}
