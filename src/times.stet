// Times in whole seconds, which is as fine as a modification date gets.
import time

// Seconds since 1970. The range holds every date that can be written, with room to spare.
pub type Time = Int where -1_000_000_000_000 <= it <= 1_000_000_000_000

// The time of something that a log records, which is in the years 0 to 9999.
pub type Dated = Int where -62_167_219_200 <= it <= 253_402_300_799

// Reads an RFC 3339 time, an HTTP date or the 14 digits that web archives use. `near` settles the
// century of an old HTTP date's two-digit year.
pub fn parse(text: Str, near: Dated = 0) -> Dated? {
  moment = try (time.parse(text)
    else parse_archive_digits(text)
    else time.parse_http(text, Moment.from_seconds(near)))
  Dated.of(moment.micros().floor_div(1_000_000))
}

fn parse_archive_digits(text: Str) -> Moment? {
  if text.size != 14 or not text.bytes.all(byte => byte.is_digit()) { return none }
  time.parse("{text[..4]}-{text[4..6]}-{text[6..8]}T{text[8..10]}:{text[10..12]}:{text[12..]}Z")
}

pub fn format(at: Dated) -> Text { "{time.Timestamp.of(Moment.from_seconds(at))}" }

test "each way to write a time gives the same second" {
  text = each(
    "2026-03-01T10:00:05Z",
    "2026-03-01T10:00:05.999Z",
    "2026-03-01T11:00:05+01:00",
    "20260301100005",
    "Sun, 01 Mar 2026 10:00:05 GMT",
    "Sunday, 01-Mar-26 10:00:05 GMT",
  )
  expect parse(text, near: 1_772_359_205) == 1_772_359_205
}

test "a time that's vague or impossible is refused" {
  expect parse(each("", "2026-03-01", "2026-03-01T10:00:05", "20260230100005", "1772359205"))
    is none
}

test "a time reads back as it was written" (at: Dated) { expect parse(format(at)) == at }

expect format(1_772_359_205) == "2026-03-01T10:00:05Z"
