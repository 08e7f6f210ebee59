// How directions, times and dates are written.
import time
import ../rules/arc { Arc }
import ../rules/average { Angle }
import ../rules/calendar { date_at }
import ../rules/dials { Dial }
import ../rules/readings { Reading }
import ../rules/selection { Selection }

const compass_points: List<Text> =
  "N NNE NE ENE E ESE SE SSE S SSW SW WSW W WNW NW NNW".split(' ').map(name => Text(name))

pub fn compass_point(angle: Angle) -> Text { compass_points[(angle * 16 + 180) / 360 % 16] }

pub fn month(number: Int) -> Text { time.month_names[number - 1].first_bytes(3) }

pub fn clock(hour: Int) -> Text { "{(hour % 24).zero_pad(2)}:00" }

pub fn day(hour: Int) -> Text { "{date_at(hour).day} {month(date_at(hour).month)}" }
pub fn date(hour: Int) -> Text { "{day(hour)} {date_at(hour).year}" }

pub fn count(number: Int, noun: Str) -> Text {
  "{number.with_commas()} {noun}{if number == 1 { "" } else { "s" }}"
}

const small_numbers: List<Text> =
  "zero one two three four five six seven eight nine ten".split(' ').map(name => Text(name))

// A small number as a word, and any other in digits.
pub fn spelled(number: Int) -> Text { small_numbers.get(number) else number.with_commas() }

pub fn percent(number: Int?) -> Text { "{number else return "–"}%" }

pub fn tenths(number: Int) -> Text {
  "{if number < 0 { "−" } else { "" }}{(number.abs() / 10).with_commas()}.{number.abs() % 10}"
}

// A tip is exactly 0.2 mm, so nothing is rounded here.
pub fn millimetres(tips: Int) -> Text { "{tenths(2 * tips)} mm" }

// Names an average. An hour's reading counts as half past, and the time is to ten minutes.
pub fn angle_name(dial: Dial, angle: Angle) -> Text {
  match dial {
    :direction => "{angle}° {compass_point(angle)}"
    :hour => {
      minutes = (angle * 4 + 35) / 10 * 10
      "{(minutes / 60 % 24).zero_pad(2)}:{(minutes % 60).zero_pad(2)}"
    }
    :season => date_name(angle % 30 + 1, angle / 30 + 1)
  }
}

// Every month has 30°, so a long month's last degree has two days, and February has some to spare.
fn date_name(degree: Int, number: Int) -> Text {
  days = time.days_in_month(2025, number)
  if degree > days { return "end of {month(number)}" }
  "{if degree == 30 and days == 31 { "30 or 31" } else { "{degree}" }} {month(number)}"
}

pub fn arc_name(dial: Dial, arc: Arc) -> Text {
  if arc.is_whole() { return whole_circle(dial) }
  match dial {
    :direction => "{dial.start_of(arc.first).floor_mod(360)}° to {dial.start_of(arc.last() + 1)}°"
    :hour => "{clock(arc.first)} to {clock(arc.last() + 1)}"
    :season => "{first_day(arc.first)} to {last_day(arc.last())}"
  }
}

table whole_circle(dial: Dial) -> Str {
  :direction => "any direction, but not calm"
  :hour      => "all day"
  :season    => "all year"
}

fn first_day(slot: Int) -> Text { "{slot % 3 * 10 + 1} {month(slot / 3 + 1)}" }

fn last_day(slot: Int) -> Text {
  number = slot / 3 + 1
  if slot % 3 < 2 { return "{slot % 3 * 10 + 10} {month(number)}" }
  if number == 2 { "end of Feb" } else { "{time.days_in_month(2025, number)} {month(number)}" }
}

// What a legend calls the hours whose rain is unknown. Only a record's first can be uncounted.
pub fn unknown_rain_label(readings: [Reading]) -> Text {
  if readings.first()?.rain == :uncounted { "Outage, or rain unknown" } else { "Outage" }
}

// What a selection asks of one dial.
pub fn choice(selection: Selection, dial: Dial) -> Text {
  if selection.arc(dial) is some(arc) { return arc_name(dial, arc) }
  if dial != :direction { return whole_circle(dial) }
  if selection.wind == :calm { "calm only" } else { "anywhere" }
}

test arc_name {
  :direction, Dial.direction.arc(0, 0)  => "355° to 5°"
  :direction, Dial.direction.arc(5, 35) => "45° to 355°"
  :hour, Dial.hour.arc(22, 23)          => "22:00 to 00:00"
  :hour, Dial.hour.arc(5, 4)            => "all day"
  :season, Dial.season.arc(33, 5)       => "1 Dec to end of Feb"
  :season, Dial.season.arc(10, 35)      => "11 Apr to 31 Dec"
  :season, Dial.season.arc(35, 0)       => "21 Dec to 10 Jan"
}

test compass_point {
  11  => "N"
  12  => "NNE"
  90  => "E"
  348 => "NNW"
  349 => "N"
}

test angle_name {
  :direction, 358 => "358° N"
  :hour, 0        => "00:30"
  :hour, 352      => "00:00"
  :season, 0      => "1 Jan"
  :season, 57     => "28 Feb"
  :season, 59     => "end of Feb"
  :season, 119    => "30 Apr"
  :season, 359    => "30 or 31 Dec"
}

expect [0, 7, 5001].map(millimetres) == ["0.0 mm", "1.4 mm", "1,000.2 mm"]
expect [1, 10, 11].map(spelled) == ["one", "ten", "11"]
expect tenths(-4) == "−0.4"
