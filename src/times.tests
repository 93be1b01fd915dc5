fn seconds_in(text: Str) -> Int? { parse(text)?.seconds() }

test "a TIME has a date, minutes, perhaps seconds, and a zone" {
  spelling = each(
    "2025-03-04T03:10Z",
    "2025-03-04T03:10:00Z",
    "2025-03-04T03:10-00:00",
    "2025-03-04T04:10+01:00",
    "2025-03-03T23:40:00-03:30",
  )
  expect seconds_in(spelling) == 1_741_057_800
  expect seconds_in("2024-02-29T23:59:45Z") == 1_709_251_185
}

test "no other form is a TIME" {
  clock = each(
    "",
    "Z",
    "03Z",
    "3:10Z",
    "0310Z",
    "03:10:4Z",
    "03:10:45.0Z",
    "03:10:45,0Z",
    "03:10:Z",
    "03:1０Z",
    "03:10",
    "03:10:45",
    "03:10z",
    "03:10 Z",
    "03:10Z ",
    "03:10ZZ",
    "03:10Z01:00",
    "03:10Z+01:00",
    "03:10+01",
    "03:10+0100",
    "03:10+1:00",
    "03:10+01:00:00",
    "03:10+01:00Z",
    "03:10+-1:00",
  )
  expect parse("2025-03-04T{clock}") is none

  start =
    each("", "2025-03-04 ", "2025-03-04t", "2025-3-4T", " 2025-03-04T", "20250304T", "+025-03-04T")
  expect parse("{start}03:10Z") is none
}

test "nor is a date, a time or an offset that doesn't exist" {
  expect parse(
    each(
      "2025-02-29T03:10Z",
      "2025-04-31T03:10Z",
      "2025-13-01T03:10Z",
      "2025-03-00T03:10Z",
      "2025-03-04T24:00Z",
      "2025-03-04T03:60Z",
      "2016-12-31T23:59:60Z",
      "2025-03-04T03:10+24:00",
      "2025-03-04T03:10-01:60",
    )
  ) is none
}

test "any time reads back from the library's spelling of it, in any zone" (
  seconds: u32,
  offset: time.Offset,
) {
  written = Timestamp.of(Moment.from_seconds(seconds)).format_with_offset(offset)
  expect seconds_in(written) == seconds
}

fn minutes_in(text: Str) -> Int? { Span.read(text)?.minutes }

test "a SPAN is hours, minutes or both, and comes to between a minute and a day" {
  for count in 0..2000 {
    expect minutes_in("{count}m") == if 1 <= count <= 1440 { some(count) } else { none }
    expect minutes_in("{count}h") == if 1 <= count <= 24 { some(count * 60) } else { none }
    for hours in 0..=25 {
      expect minutes_in("{hours}h{count}m") == minutes_in("{hours * 60 + count}m")
    }
  }
}

test "a SPAN's numbers may begin with zeros" {
  expect minutes_in(each("1h05m", "01h5m", "00h065m", "{"0".repeat(40)}65m")) == 65
}

test "no other form is a SPAN" {
  expect minutes_in(each("", "20", "h", "m", "hm", "1hm", "h30m", "1h30", "1:30")) is none
}

test "nor is one with other units, or with its units out of order" {
  expect minutes_in(each("30s", "1d", "2H", "20M", "20min", "1m0s", "30m1h", "1h1h", "1m1m"))
    is none
}

test "nor is one with a sign, a space or anything else among its digits" {
  count = each("1.5", "1,5", "+5", "-5", " 5", "5 ", "1_0", "1e1", "0x5", "５", "é")
  expect minutes_in(each("{count}h", "{count}m", "1h{count}m", "{count}h1m")) is none
}

test "a huge SPAN doesn't wrap around to a small one" {
  count = each("4294967297", "307445734561825861", "9223372036854775807", "18446744073709551617")
  expect minutes_in(each("{count}h", "{count}m", "1h{count}m", "{count}h1m")) is none
}
