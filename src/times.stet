// Times, which are always compared in whole seconds.
import time { Date, TimeOfDay, Timestamp, UnixSeconds }

// A time that a record can hold. It has no zone and no fraction, so `==` means the same second.
pub type Time { unix: UnixSeconds }

pub Time is Equal

// It's written in UTC with no fraction. Another program may have written an offset or a fraction.
pub Time is StandIn {
  is_lossless = true

  fn stand_in(self) -> Timestamp { Timestamp.of(@moment()) }
  fn from_stand_in(take written: Timestamp) -> Time? { Time.of(written.moment()) }
}

// Drops any fraction of a second. Returns none outside the years 0 to 9999.
pub fn Time.of(moment: Moment) -> Time? {
  unix = UnixSeconds.of(moment)
  if Int(unix) == moment.seconds() { Time { unix } } else { none }
}

pub fn Time.moment(self) -> Moment { @unix.moment() }

// A TIME on the command line. Its offset can take it just outside the years that a record can hold.
pub data TimeArgument { moment: Moment }

pub TimeArgument is Shown {
  fn text(self) -> Text { "{Timestamp.of(@moment)}" }
}

pub TimeArgument is FromText {
  misfit = "has to be a real date and time with Z or an offset, as in 2025-03-04T03:10+01:00"

  fn read(text: Str) -> TimeArgument? { TimeArgument { moment: try parse(text) } }
}

// This is stricter than RFC 3339, except that the seconds are optional.
fn parse(text: Str) -> Moment? {
  (date, rest) = text.cut('T')
  zoned = try rest
  zone_start = try zoned.bytes.find_where(c => c is 'Z' | '+' | '-')
  clock = zoned.bytes[..zone_start]
  if clock.has('.') { return none }

  local = (try Date.parse(date)).at(try TimeOfDay.parse(clock))
  local - try parse_offset(zoned.bytes[zone_start..])
}

fn parse_offset(zone: [u8]) -> Duration? {
  if zone == "Z" { return 0s }
  [sign, _, _, ':', _, _] = zone else return none
  size = Duration.from_ms((try TimeOfDay.parse(zone[1..])).ms_since_midnight())
  match sign {
    '+' => size
    '-' => -size
    else => none
  }
}

const max_span_minutes = 24 * 60

type SpanMinutes = Int where 1 <= it <= max_span_minutes

// A SPAN on the command line: whole hours, whole minutes, or both in that order.
pub data Span { minutes: SpanMinutes }

pub Span is Shown {
  fn text(self) -> Text { "{@minutes}m" }
}

pub Span is FromText {
  misfit = "has to be whole hours, minutes or both, from 1m to 24h, as in 20m or 1h30m"

  fn read(text: Str) -> Span? {
    hours_end = text.find('h').map(at => at + 1) else 0
    hours = try parse_count(text.bytes[..hours_end], "h")
    minutes = try parse_count(text.bytes[hours_end..], "m")
    Span { minutes: try SpanMinutes.of(hours * 60 + minutes) }
  }
}

// Reads one part of a SPAN, which may have been left out.
fn parse_count(part: [u8], unit: Str) -> Int? {
  if part.is_empty() { return 0 }
  (try part.strip_suffix(unit)).parse_digits_max(10, max_span_minutes)
}
