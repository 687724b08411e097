// Times as they're read from a clock in China, which has one zone and no summer time.
import time

// Seconds since the clock showed 1970-01-01 00:00, up to the end of the year 9999.
pub type Time = Int where -62_167_219_200 <= it <= 253_402_300_799

pub const minute = 60
pub const hour = 3600
pub const day = 86_400

const utc_offset = 8 * hour

// Reads "2027-01-08 07:30", with or without seconds, and with or without an offset.
pub fn parse(text: Str) -> Time? {
  if time.parse(with_seconds(text)) is some(moment) {
    return Time.of(moment.seconds() + utc_offset)
  }

  (date_text, rest) = text.cut(if text.has('T') { 'T' } else { ' ' })
  date = try time.Date.parse(date_text)
  time_of_day = try time.TimeOfDay.parse(try rest)
  Time.of(date.at(time_of_day).seconds())
}

// RFC 3339 needs the seconds.
fn with_seconds(text: Str) -> Text {
  to_minutes = text.first_bytes("2027-01-08 07:30".size)
  rest = text[to_minutes.size..]
  if rest.starts_with(":") { text } else { "{to_minutes}:00{rest}" }
}

pub fn hours_and_minutes(at: Int) -> Text {
  seconds = at.floor_mod(day)
  "{(seconds / hour).zero_pad(2)}:{(seconds % hour / minute).zero_pad(2)}"
}

pub fn date(at: Int) -> Text { "{time.date(Moment.from_seconds(at))}" }

pub fn date_and_time(at: Int) -> Text { "{date(at)} {hours_and_minutes(at)}" }

// The end has its date only if that's another day.
pub fn period(start: Int, end: Int) -> Text {
  until = if date(start) == date(end) { hours_and_minutes(end) } else { date_and_time(end) }
  "{date_and_time(start)} to {until}"
}

expect parse("1970-01-02 07:30") == day + 7 * hour + 30 * minute
expect parse("1970-01-01T00:00:20") == 20
expect parse("2027-01-07T23:30:00Z") == parse("2027-01-08 07:30")
expect parse("2027-01-08T07:30:00+08:00") == parse("2027-01-08 07:30")
expect parse("2027-01-07T23:30Z") == parse("2027-01-08 07:30")
expect parse(each("", "07:30", "2027-01-08", "2027-02-30 07:30", "2027-01-08 24:01")) is none
expect date_and_time(day + 7 * hour + 5 * minute + 59) == "1970-01-02 07:05"
expect date_and_time(-1) == "1969-12-31 23:59"
expect period(0, 90 * minute) == "1970-01-01 00:00 to 01:30"
expect period(23 * hour, 25 * hour) == "1970-01-01 23:00 to 1970-01-02 01:00"

test "each way to write a time reads the same" {
  (local, offset) = each(
    ("09:30", ""),
    ("01:30", "Z"),
    ("09:30", "+08:00"),
    ("07:00", "+05:30"),
    ("00:30", "-01:00"),
  )
  (seconds, written) = each((0, ""), (0, ":00"), (7, ":07"), (7, ":07.250"))
  expect parse("1970-01-02{each(" ", "T")}{local}{written}{offset}")
    == day + 9 * hour + 30 * minute + seconds
}
