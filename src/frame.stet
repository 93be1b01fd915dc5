// How one record is framed in the log:
//
//     RS  size  space  checksum  space  payload  LF
//
// RS is ASCII's record separator. The payload's size and its CRC-32 are eight hex digits each. RS
// and LF appear nowhere else in a frame, so a reader can always find the next one, and nothing in a
// payload can look like the start of another.
//
// The checksum would be enough to reject a bad frame. The size is there to tell a frame that a
// killed writer never finished from one that was finished and later damaged.
import crc
import ./payload_text

pub const start_mark: u8 = 0x1e
pub const end_mark: u8 = '\n'
pub const header_size = 19

// What some bytes between two boundaries turn out to be.
pub type Verdict = whole | cut_short | damaged

pub spec fn fits(payload: [u8]) -> Bool {
  payload.size <= 0xffff_ffff and payload_text.is_valid(payload)
}

pub fn can_hold(payload: [u8]) -> Bool {
  claim result == fits(payload)

  payload.size <= 0xffff_ffff and payload_text.can_be(payload)
}

fn is_hex_digit(byte: u8) -> Bool { byte is '0'..='9' | 'a'..='f' }

fn hex_digit(number: u32) -> u8 {
  nibble = u8(number % 16)
  if nibble < 10 { '0' + nibble } else { 'a' + (nibble - 10) }
}

fn hex_value(digit: u8) -> Int {
  if digit <= '9' { Int(digit) - 48 } else { Int(digit) - 87 }
}

fn to_hex(number: u32) -> [u8; 8] {
  claim every digit in result { is_hex_digit(digit) }
  claim from_hex(result) == number

  [
    hex_digit(number >> 28),
    hex_digit(number >> 24),
    hex_digit(number >> 20),
    hex_digit(number >> 16),
    hex_digit(number >> 12),
    hex_digit(number >> 8),
    hex_digit(number >> 4),
    hex_digit(number),
  ]
}

fn from_hex(digits: [u8]) -> Int {
  require digits.size == 8

  var number = 0
  for at in 0..8 { number = number * 16 + hex_value(digits[at]) }
  number
}

pub fn encode(payload: [u8]) -> List<u8> {
  require can_hold(payload)

  // The marks are at the two ends, and nowhere else.
  claim result.size == header_size + payload.size + 1
  claim every at, byte in result {
    (byte == start_mark) == (at == 0) and (byte == end_mark) == (at == result.size - 1)
  }

  // It reads back.
  claim is_intact(result) and result[header_size..result.size - 1] == payload
  claim payload_of(result) == payload

  var frame: List<u8> = [start_mark]
  frame.extend(to_hex(u32(payload.size)))
  frame.push(' ')
  frame.extend(to_hex(crc.crc32(0, payload)))
  frame.push(' ')
  frame.extend(payload)
  frame.push(end_mark)
  frame
}

fn suits_header(at: Int, byte: u8) -> Bool {
  match at {
    0 => byte == start_mark
    9 | 18 => byte == ' '
    else => is_hex_digit(byte)
  }
}

// Whether the bytes agree with the form of a header, as far as they go.
spec fn begins_well(piece: [u8]) -> Bool {
  every at in 0..min(piece.size, header_size) { suits_header(at, piece[at]) }
}

pub spec fn is_intact(piece: [u8]) -> Bool {
  piece.size > header_size
    and begins_well(piece)
    and piece[piece.size - 1] == end_mark
    and from_hex(piece[1..9]) == piece.size - header_size - 1
    and from_hex(piece[10..18]) == crc.crc32_of(0, piece[header_size..piece.size - 1])
}

pub spec fn inside(piece: [u8]) -> [u8] {
  if piece.size > header_size { piece[header_size..piece.size - 1] } else { [] }
}

// Whether the bytes begin with a start mark, and their only other mark is an end mark last.
pub spec fn is_marked_once(bytes: [u8]) -> Bool {
  every at, byte in bytes {
    (byte == start_mark) == (at == 0) and (byte != end_mark or at == bytes.size - 1)
  }
}

pub spec fn is_unfinished(piece: [u8]) -> Bool {
  begins_well(piece)
    and (piece.size <= header_size
      or (piece.size <= header_size + from_hex(piece[1..9])
        and payload_text.is_valid_so_far(piece[header_size..])))
}

pub fn judge(piece: [u8]) -> Verdict {
  claim (result == :whole) == is_intact(piece)
  claim (result == :cut_short) == is_unfinished(piece)

  // After its start mark, a fragment has no byte that JSON in UTF-8 can't have.
  claim if result == :cut_short {
    every at in 1..piece.size { piece[at] is '\t' | '\r' | ' '..=0xbf | 0xc2..=0xf4 }
  }

  for at in 0..min(piece.size, header_size) {
    if not suits_header(at, piece[at]) { return :damaged }
  }

  if piece.size <= header_size { return :cut_short }
  full_size = header_size + from_hex(piece[1..9]) + 1
  if piece[piece.size - 1] == end_mark {
    if piece.size == full_size and from_hex(piece[10..18]) == crc.crc32(0, payload_of(piece)) {
      return :whole
    }
  } else if piece.size < full_size and payload_text.can_begin_with(piece[header_size..]) {
    return :cut_short
  }

  :damaged
}

// The piece has to have been judged whole.
pub fn payload_of(piece: [u8]) -> [u8] {
  require piece.size > header_size

  piece[header_size..piece.size - 1]
}

// Wherever a writer is killed, what it leaves is taken neither for a record nor for damage.
pub proof fn a_killed_writer_leaves_a_fragment(payload: [u8], written: Size) {
  require fits(payload)

  claim if written < encode(payload).size { judge(encode(payload)[..written]) == :cut_short }

  if header_size <= written < encode(payload).size {
    payload_text.valid_text_can_be_cut_anywhere(payload, written - header_size)
  }
}

// A frame with one wrong byte, wherever that is, is known to be damaged.
pub proof fn a_changed_byte_is_noticed(frame: [u8], changed: [u8], at: Size) {
  require is_intact(frame), at < frame.size, changed.size == frame.size
  require changed == frame.with_item_at(at, changed[at]), changed[at] != frame[at]

  claim judge(changed) == :damaged

  if header_size <= at < frame.size - 1 {
    crc.crc32_shows_change(0, frame[header_size..frame.size - 1], at - header_size, changed[at])
  }
}

// A byte that has become a mark cuts its frame in two, and the part that has it is no fragment. The
// exception is an end mark that has become a start mark, which two killed writers could have left.
pub proof fn a_stray_mark_is_noticed(frame: [u8], changed: [u8], at: Size) {
  require is_intact(frame), at < frame.size - 1, changed.size == frame.size
  require changed == frame.with_item_at(at, changed[at])

  claim if changed[at] == end_mark { judge(changed[..at + 1]) == :damaged }
  claim if changed[at] == start_mark { judge(changed[at..]) != :cut_short }
}
