// Times, which are always compared in whole seconds.
import time { Timestamp, UnixSeconds }

// A time that a record can hold. It has no zone and no fraction, so `==` means the same second.
pub type Time { unix: UnixSeconds }

pub Time is Equal

// It's written in UTC with no fraction. Another program may have written an offset or a fraction.
pub Time is StandIn {
  is_lossless = true

  fn stand_in(self) -> Timestamp { Timestamp.of(@moment()) }
  fn from_stand_in(take written: Timestamp) -> Time? { Time.of(written.moment()) }
}

// Drops any fraction of a second. Returns none outside the years 0 to 9999.
pub fn Time.of(moment: Moment) -> Time? {
  unix = UnixSeconds.of(moment)
  if Int(unix) == moment.seconds() { Time { unix } } else { none }
}

pub fn Time.moment(self) -> Moment { @unix.moment() }
