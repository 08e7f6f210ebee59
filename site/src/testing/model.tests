// A slow, plain account of the first record, for page tests to compare the page with. It's worked
// out from the raw log, and takes nothing from the rules but the names of types.
import time { Date }
import ../invent/logger
import ../rules/entries { Airfield, Entry }
import ../rules/lens { Lens }

// `since` is the first hour after the line before, which is this one unless there was an outage.
pub data PlainHour {
  entry: Entry,
  airfield: Airfield,
  date: Date,
  clock: Int,
  tips: Int,
  follows_outage: Bool,
  since: Int,
  was_reset: Bool,
}

pub fn date_of(hour: Int) -> Date {
  Date { year: 2024, month: 1, day: 1 }.plus_days(hour / 24) else panic("no date")
}

// The model counts its hours from 2024, where a log counts them from 2000.
pub fn plain_hours(seed: Int = 1) -> List<PlainHour> {
  var hours = List<PlainHour>(), last_counter = 0, last_hour = -1
  for line in logger.invent_log(seed) {
    entry = Entry { ..line, hour: line.hour - 8766 * 24 }
    hours.push(PlainHour {
      entry,
      airfield: entry.airfield else panic("an invented record has an airfield"),
      date: date_of(entry.hour),
      clock: entry.hour % 24,
      tips: entry.counter - if entry.counter < last_counter { 0 } else { last_counter },
      follows_outage: entry.hour != last_hour + 1,
      since: last_hour + 1,
      was_reset: entry.counter < last_counter,
    })

    (last_counter, last_hour) = (entry.counter, entry.hour)
  }

  hours
}

// The hours that have no rain of their own in the log, since they or the hour before have no line.
pub fn hours_of_unknown_rain(hours: [PlainHour]) -> List<Int> {
  known = Set.of(hours.filter(hour => not hour.follows_outage).map(hour => Int(hour.entry.hour)))
  List.filled_by(26_304, hour => Int(hour)).filter(hour => not known.has(hour))
}

pub fn PlainHour.is_calm(self) -> Bool { @entry.speed < 3 }

// Whether the wind is from `low` up to `high`, going clockwise.
pub fn PlainHour.is_from(self, low: Int, high: Int) -> Bool {
  not @is_calm() and (@entry.vane - low).floor_mod(360) < (high - low).floor_mod(360)
}

pub fn share(part: Int, whole: Int) -> F64 { 100.0 * F64(part) / F64(whole) }

pub fn wet_percent(hours: [PlainHour]) -> F64 {
  known = hours.filter(hour => not hour.follows_outage)
  share(known.count(hour => hour.tips > 0), known.size)
}

pub fn timed_tips(hours: [PlainHour]) -> Int {
  hours.sum(hour => if hour.follows_outage { 0 } else { hour.tips })
}

pub fn millimetres(tips: Int) -> Text { "{(tips / 5).with_commas()}.{tips % 5 * 2} mm" }

pub fn partition(
  hours: [PlainHour],
  is_first: fn(PlainHour) -> Bool,
) -> (List<PlainHour>, List<PlainHour>) {
  (hours.filter(hour => is_first(hour)), hours.filter(hour => not is_first(hour)))
}

// The wet readings of each storm. An outage that had rain in it isn't counted as dry.
pub fn plain_storms(hours: [PlainHour]) -> List<List<PlainHour>> {
  var storms = List<List<PlainHour>>(), last_wet = -100, last_logged = -1
  for hour in hours {
    if hour.tips > 0 {
      if last_logged - last_wet >= 6 { storms.push([]) }
      storms[storms.size - 1].push(hour)
      last_wet = hour.entry.hour
    }

    last_logged = hour.entry.hour
  }

  storms
}

// What an hour counts for on a tab.
pub fn PlainHour.weight(self, lens: Lens) -> Int {
  match lens {
    :chance => if @tips > 0 and not @follows_outage { 1 } else { 0 }
    :rainfall => if @follows_outage { 0 } else { @tips }
    :wind => 1
    :shelter => @entry.speed
    :heat => if @entry.temperature >= @airfield.temperature + 10 { 1 } else { 0 }
  }
}

// The average of some angles in degrees, each with its weight, if they agree well enough.
pub fn plain_average(angles: [(F64, Int)]) -> F64? {
  var east = 0.0, north = 0.0, total = 0.0
  for (degrees, weight) in angles {
    east += F64(weight) * degrees.to_radians().sin()
    north += F64(weight) * degrees.to_radians().cos()
    total += F64(weight)
  }

  if east.hypot(north) <= total / 2.0 { return none }
  east.atan2(north).to_degrees().floor_mod(360.0)
}

pub fn average_direction(hours: [PlainHour], lens: Lens) -> F64? {
  windy = hours.filter(hour => not hour.is_calm())
  plain_average(windy.map(hour => (F64(hour.entry.vane), hour.weight(lens))))
}

// How far apart two angles are, by the shorter way round.
pub fn degrees_apart(one: F64, other: F64) -> F64 {
  ((one - other + 180.0).floor_mod(360.0) - 180.0).abs()
}

// What a tab measures in these hours, in its own unit.
pub fn plain_value(hours: [PlainHour], lens: Lens) -> F64 {
  total = hours.sum(hour => hour.weight(lens))
  match lens {
    :chance => wet_percent(hours)
    :rainfall => 0.2 * F64(total)
    :wind => F64(total)
    :shelter => share(total, hours.sum(hour => hour.airfield.speed))
    :heat => share(total, hours.size)
  }
}

pub fn plain_reading(hours: [PlainHour], lens: Lens) -> Text {
  unit = if lens == :rainfall { " mm" } else if lens == :wind { " h" } else { "%" }
  "{plain_value(hours, lens).round().to_int_clamped().with_commas()}{unit}"
}

pub fn compass_point(degrees: F64) -> Text {
  names = "N NNE NE ENE E ESE SE SSE S SSW SW WSW W WNW NW NNW N".words().list()
  names[(degrees / 22.5).round().to_int_clamped()]
}

pub fn PlainHour.is_calm_and_sunny(self) -> Bool { @is_calm() and @entry.sunlight >= 400 }

pub fn tenths(number: Int) -> Text { "{number / 10}.{number % 10}" }

// An hour of the record, as the logbook writes it.
pub fn date_and_time(hour: Int) -> Text {
  date = date_of(hour)
  month = time.month_names[date.month - 1].first_bytes(3)
  "{date.day} {month} {date.year}, {(hour % 24).zero_pad(2)}:00"
}
