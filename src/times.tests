fn seconds_in(text: Str) -> Int? { parse(text)?.seconds() }

test "a TIME has a date, minutes, perhaps seconds, and a zone" {
  spelling = each(
    "2025-03-04T03:10Z",
    "2025-03-04T03:10:00Z",
    "2025-03-04T03:10-00:00",
    "2025-03-04T04:10+01:00",
    "2025-03-03T23:40:00-03:30",
  )
  expect seconds_in(spelling) == 1_741_057_800
  expect seconds_in("2024-02-29T23:59:45Z") == 1_709_251_185
}

test "no other form is a TIME" {
  clock = each(
    "",
    "Z",
    "03Z",
    "3:10Z",
    "0310Z",
    "03:10:4Z",
    "03:10:45.0Z",
    "03:10:45,0Z",
    "03:10:Z",
    "03:1０Z",
    "03:10",
    "03:10:45",
    "03:10z",
    "03:10 Z",
    "03:10Z ",
    "03:10ZZ",
    "03:10Z01:00",
    "03:10Z+01:00",
    "03:10+01",
    "03:10+0100",
    "03:10+1:00",
    "03:10+01:00:00",
    "03:10+01:00Z",
    "03:10+-1:00",
  )
  expect parse("2025-03-04T{clock}") is none

  start =
    each("", "2025-03-04 ", "2025-03-04t", "2025-3-4T", " 2025-03-04T", "20250304T", "+025-03-04T")
  expect parse("{start}03:10Z") is none
}

test "nor is a date, a time or an offset that doesn't exist" {
  expect parse(
    each(
      "2025-02-29T03:10Z",
      "2025-04-31T03:10Z",
      "2025-13-01T03:10Z",
      "2025-03-00T03:10Z",
      "2025-03-04T24:00Z",
      "2025-03-04T03:60Z",
      "2016-12-31T23:59:60Z",
      "2025-03-04T03:10+24:00",
      "2025-03-04T03:10-01:60",
    )
  ) is none
}

test "any time reads back from the library's spelling of it, in any zone" (
  seconds: u32,
  offset: time.Offset,
) {
  written = Timestamp.of(Moment.from_seconds(seconds)).format_with_offset(offset)
  expect seconds_in(written) == seconds
}
