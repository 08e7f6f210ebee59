// Which readings the person has picked out on the three dials.
import ./arc { Arc }
import ./calendar { Hour, date_at, season_angle }
import ./dials { Dial, third_of }
import ./readings { Reading, calm_below }

// Calm isn't a direction, so it's a choice of its own and can't be part of an arc.
pub type Wind = any_wind | calm | from(Arc)

// A dial that has no arc lets every reading through. Each arc is cut into its own dial's slots,
// since otherwise it would stand for other angles than are drawn.
pub data Selection { wind: Wind = :any_wind, hours: Arc? = none, season: Arc? = none }
  where (if wind is :from(arc) { arc.slots } else { 36 }) == 36
    and (hours?.slots else 24) == 24
    and (season?.slots else 36) == 36

pub fn Selection.arc(self, dial: Dial) -> Arc? {
  match dial {
    :direction => if @wind is :from(arc) { arc } else { none }
    :hour => @hours
    :season => @season
  }
}

// The same selection with another arc on one dial, or with that dial cleared.
pub fn Selection.with_arc(self, dial: Dial, arc: Arc?) -> Selection {
  claim result.arc(dial) == arc
  claim every other: Dial { other == dial or result.arc(other) == @arc(other) }
  claim (result.wind == :calm) == (@wind == :calm and dial != :direction)

  match dial {
    :direction => Selection {
      ..self,
      wind: if arc is some(swept) { :from(swept) } else { :any_wind },
    }
    :hour => Selection { ..self, hours: arc }
    :season => Selection { ..self, season: arc }
  }
}

pub fn Selection.without(self, dial: Dial) -> Selection {
  claim result.wind == if dial == :direction { :any_wind } else { @wind }
  claim result.hours == if dial == :hour { none } else { @hours }
  claim result.season == if dial == :season { none } else { @season }

  @with_arc(dial, none)
}

pub fn Selection.uses(self, dial: Dial) -> Bool { @without(dial) != self }

pub fn Selection.is_everything(self) -> Bool { self == Selection {} }

// Whether the arcs leave out some hour of the day or some part of the year.
pub fn Selection.limits_time(self) -> Bool {
  claim result
    == ((@hours is some(day) and (any clock in 0..24 { not day.has(clock) }))
      or (@season is some(year) and (any third in 0..36 { not year.has(third) })))

  (@hours is some(arc) and not arc.is_whole()) or (@season is some(arc) and not arc.is_whole())
}

// Whether every hour is selected, whatever its weather. An arc right round the day or the year
// leaves nothing out, but one right round the rose still leaves out the calms.
pub spec fn Selection.leaves_nothing_out(self) -> Bool {
  @wind == :any_wind and (@hours?.length else 24) == 24 and (@season?.length else 36) == 36
}

// What each dial asks of a reading, in terms of its bearing, its clock and its date.
spec fn is_wind_wanted(wind: Wind, reading: Reading) -> Bool {
  match wind {
    :any_wind => true
    :calm => reading.speed < calm_below
    :from(arc) => reading.direction is some(from)
      and (from - (10 * arc.first - 5)).floor_mod(360) < 10 * arc.length
  }
}

spec fn is_hour_wanted(hours: Arc?, hour: Hour) -> Bool {
  arc = hours else return true
  (hour % 24 - arc.first).floor_mod(24) < arc.length
}

spec fn is_date_wanted(season: Arc?, hour: Hour) -> Bool {
  arc = season else return true
  (third_of(date_at(hour)) - arc.first).floor_mod(36) < arc.length
}

pub fn Selection.has(self, reading: Reading) -> Bool {
  claim never panics

  // A reading is selected just when it passes all three dials.
  claim result
    == (is_wind_wanted(@wind, reading)
      and is_hour_wanted(@hours, reading.hour)
      and is_date_wanted(@season, reading.hour))

  // No arc of the rose ever takes in a calm reading, not even the whole circle.
  claim if @wind is :from(_) and reading.speed < calm_below { not result }
  claim if @leaves_nothing_out() { result }

  @has_wind(reading) and @has_time(reading.hour)
}

fn Selection.has_wind(self, reading: Reading) -> Bool {
  match @wind {
    :any_wind => true
    :calm => reading.is_calm()
    :from(arc) => Dial.direction.slot_of(reading) is some(slot) and arc.has(slot)
  }
}

fn Selection.has_time(self, hour: Hour) -> Bool {
  claim result == (is_hour_wanted(@hours, hour) and is_date_wanted(@season, hour))

  if @hours is some(arc) and not arc.has(hour % 24) { return false }
  dates = @season else return true
  dates.has(Dial.season.slot_at(season_angle(date_at(hour))))
}

// Whether a reading's rain is selected, in whichever hour since the reading before it fell, and
// whatever the wind was doing while nothing was logged.
pub spec fn Selection.is_sure_of_rain(self, reading: Reading) -> Bool {
  if reading.rain != :from_outage { return @has(reading) }
  @wind == :any_wind and every hour: Hour {
    if reading.hour - reading.missed <= hour <= reading.hour {
      is_hour_wanted(@hours, hour) and is_date_wanted(@season, hour)
    }
  }
}

pub fn Selection.has_rain_of(self, reading: Reading) -> Bool {
  claim result == @is_sure_of_rain(reading)
  claim if @leaves_nothing_out() { result }

  if not reading.follows_outage() { return @has(reading) }
  if @wind != :any_wind { return false }
  for hour in reading.earliest_hour()..=reading.hour {
    if not @has_time(hour) { return false }
  }

  true
}

// An arc over north has just the winds whose bearings lie between its edges.
pub proof fn selects_across_north(first: Int, last: Int, reading: Reading) {
  require 0 <= last < first < 36
  claim Selection { wind: :from(Dial.direction.arc(first, last)) }.has(reading)
    == (reading.direction is some(from) and (from >= first * 10 - 5 or from < last * 10 + 5))
}

// An arc over midnight has just the hours from its first to its last.
pub proof fn selects_across_midnight(first: Int, last: Int, reading: Reading) {
  require 0 <= last < first < 24
  claim Selection { hours: Dial.hour.arc(first, last) }.has(reading)
    == (reading.hour % 24 >= first or reading.hour % 24 <= last)
}

// An arc over New Year has just the dates from its first third of a month to its last, in any year.
pub proof fn selects_across_new_year(first: Int, last: Int, reading: Reading) {
  require 0 <= last < first < 36

  spec date = date_at(reading.hour)
  claim Selection { season: Dial.season.arc(first, last) }.has(reading)
    == (third_of(date) >= first or third_of(date) <= last)
}

// Winter is December, January and February, with the 31st and the leap day, and nothing else.
pub proof fn selects_the_winter(reading: Reading) {
  claim Selection { season: Dial.season.arc(33, 5) }.has(reading)
    == (date_at(reading.hour).month is 12 | 1 | 2)
}
