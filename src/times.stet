// Times, which are always compared in whole seconds.
import time { Date, TimeOfDay, Timestamp, UnixSeconds }

// A time that a record can hold. It has no zone and no fraction, so `==` means the same second.
pub type Time { unix: UnixSeconds }

pub Time is Equal

// It's written in UTC with no fraction. Another program may have written an offset or a fraction.
pub Time is StandIn {
  is_lossless = true

  fn stand_in(self) -> Timestamp { Timestamp.of(@moment()) }
  fn from_stand_in(take written: Timestamp) -> Time? { Time.of(written.moment()) }
}

// Drops any fraction of a second. Returns none outside the years 0 to 9999.
pub fn Time.of(moment: Moment) -> Time? {
  unix = UnixSeconds.of(moment)
  if Int(unix) == moment.seconds() { Time { unix } } else { none }
}

pub fn Time.moment(self) -> Moment { @unix.moment() }

// A TIME on the command line. Its offset can take it just outside the years that a record can hold.
pub data Typed { moment: Moment }

pub Typed is Shown {
  fn text(self) -> Text { "{Timestamp.of(@moment)}" }
}

pub Typed is FromText {
  misfit = "has to be a real date and time with Z or an offset, as in 2025-03-04T03:10+01:00"

  fn read(text: Str) -> Typed? { Typed { moment: try parse(text) } }
}

// This is stricter than RFC 3339, except that the seconds are optional.
fn parse(text: Str) -> Moment? {
  (date, rest) = text.cut('T')
  zoned = try rest
  zone_start = try zoned.bytes.find_where(c => c is 'Z' | '+' | '-')
  clock = zoned.bytes[..zone_start]
  if clock.has('.') { return none }

  local = (try Date.parse(date)).at(try TimeOfDay.parse(clock))
  local - try parse_offset(zoned.bytes[zone_start..])
}

fn parse_offset(zone: [u8]) -> Duration? {
  if zone == "Z" { return 0s }
  [sign, _, _, ':', _, _] = zone else return none
  size = Duration.from_ms((try TimeOfDay.parse(zone[1..])).ms_since_midnight())
  match sign {
    '+' => size
    '-' => -size
    else => none
  }
}
