// How a log's file writes its times and its numbers.
import time { Date }
import ./calendar { Time, date_at, start_of_day }

// Reads a time such as "2019-12-31 23:50".
pub fn read_time(text: Str) -> Time? {
  (day, some(clock)) = text.cut(' ') else return none
  (hours, some(minutes)) = clock.cut(':') else return none
  (hour, minute) = (try hours.parse_digits(10), try minutes.parse_digits(10))
  if hours.size != 2 or minutes.size != 2 or hour > 23 or minute > 59 { return none }
  Time.of((start_of_day(try Date.parse(day)) + hour) * 60 + minute)
}

pub fn write_time(time: Time) -> Text {
  hour = time / 60
  "{date_at(hour)} {(hour % 24).zero_pad(2)}:{(time % 60).zero_pad(2)}"
}

pub fn read_whole(text: Str) -> Int? { read_rounded(text, 0) }
pub fn read_tenths(text: Str) -> Int? { read_rounded(text, 1) }

pub fn write_tenths(tenths: Int) -> Text {
  "{if tenths < 0 { "-" } else { "" }}{tenths.abs() / 10}.{tenths.abs() % 10}"
}

// A number in units of its last decimal place to be kept, with halves rounded away from zero. This
// goes by the digits, since a float can't tell 2.49999999999999999 from 2.5.
fn read_rounded(text: Str, places: Size) -> Int? {
  unsigned = text.strip_prefix("-") else text.strip_prefix("+") else text
  (whole, after_point) = unsigned.cut('.')
  fraction = after_point else ""
  if whole.size + fraction.size == 0 or not fraction.bytes.all(byte => byte.is_digit()) {
    return none
  }

  decimals = fraction.pad_end(places + 1, fill: '0').first_bytes(places + 1)
  finer = try "{whole}{decimals}".parse_digits(10)
  size = finer / 10 + if finer % 10 >= 5 { 1 } else { 0 }
  if text.starts_with("-") { -size } else { size }
}
