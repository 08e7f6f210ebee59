// What can fairly be read from the station's log.
import ./average { Angle }
import ./calendar { Hour }
import ./counter { CounterStart, counter_before, falls_in, tips_after_first_line, tips_between }
import ./entries { Airfield, Entry }

// The vane needs this many km/h to turn. In less, it points wherever it was left.
pub const calm_below = 3

// Sunlight of this many W/m² warms the thermometer's shield, unless there's wind to cool it.
pub const sunny_from = 400

pub type Reading {
  pub readonly hour: Hour,
  // How many hours of outage came just before this one.
  pub readonly missed: Size,
  pub readonly direction: Angle?,
  pub readonly speed: Size,
  pub readonly temperature: Int,
  pub readonly sunlight: Size,
  pub readonly counter: Size,
  // The tips since the reading before. The counter goes on through an outage, so after one these
  // may have fallen in any of the missed hours.
  pub readonly tips: Size,
  pub readonly was_reset: Bool,
  // Whether it's known what the counter showed before, without which no tips can be counted.
  pub readonly has_baseline: Bool,
  pub readonly airfield: Airfield?,
}
  // Calm readings have no direction, and all others have one.
  claim (@direction is none) == (@speed < calm_below)
  // An outage never reaches back before the calendar begins.
  claim @missed <= @hour
  // A reading that has nothing to count from brings no rain, and is no fault.
  claim @has_baseline or (@tips == 0 and @missed == 0 and not @was_reset)

pub fn Reading.is_calm(self) -> Bool {
  claim result == (@speed < 3)

  @direction is none
}

// Whether the thermometer probably reads high. This goes by the station's own instruments.
pub fn Reading.is_suspect(self) -> Bool {
  claim result == (@speed < 3 and @sunlight >= 400)

  @is_calm() and @sunlight >= sunny_from
}

// How far the thermometer is above the airfield's, in tenths of a degree.
pub fn Reading.excess_heat(self) -> Int? {
  claim (result is none) == (@airfield is none)

  @temperature - (try @airfield).temperature
}

// The tips that fell in this very hour, which nobody knows after an outage or with no baseline.
pub fn Reading.timed_tips(self) -> Size? {
  if @missed == 0 and @has_baseline { @tips } else { none }
}

// The hour of the line before. A record begins with its first line, so no outage comes before that.
spec fn hour_before(log: [Entry], at: Int) -> Int {
  require 0 <= at < log.size

  if at == 0 { log[0].hour - 1 } else { log[at - 1].hour }
}

// Everything that the instruments measured is passed on as it was logged.
spec fn is_as_logged(reading: Reading, entry: Entry) -> Bool {
  reading.hour == entry.hour
    and reading.speed == entry.speed
    and reading.temperature == entry.temperature
    and reading.sunlight == entry.sunlight
    and reading.counter == entry.counter
    and reading.airfield == entry.airfield
}

// Gives a reading for each line of a log that's in order of time.
pub fn read_log(log: [Entry], start: CounterStart = :at_zero) -> List<Reading> {
  claim result.size == log.size
  claim every at in 0..log.size { is_as_logged(result[at], log[at]) }
  claim every at in 0..log.size {
    result[at].tips == tips_between(counter_before(log, start, at), log[at].counter)
      and result[at].direction == if log[at].speed < calm_below { none } else { some(log[at].vane) }
  }

  // An outage is just the hours that have no line, and a reset is just a fall in the counter.
  claim every at in 0..log.size {
    result[at].missed == max(log[at].hour - hour_before(log, at) - 1, 0)
      and result[at].was_reset == (log[at].counter < counter_before(log, start, at))
  }

  // A counter can't have been under zero, so one that shows zero needs no line before it.
  claim every at in 0..log.size {
    result[at].has_baseline == (at > 0 or start == :at_zero or log[0].counter == 0)
  }

  claim every at in 1..log.size { log[at - 1].hour <= log[at].hour }

  // Unless there's a reset, the tips add up to just what the counter rose by.
  claim if result.all(reading => not reading.was_reset) {
    result.sum(reading => reading.tips)
      == counter_before(log, start, log.size) - counter_before(log, start, 0)
  }

  first = log.first() else return []
  var readings = List<Reading>(), next_hour: Size = first.hour
  var counter: Size = if start == :running { first.counter } else { 0 }
  for at, entry in log {
    invariant if at > 0 { next_hour == log[at - 1].hour + 1 }

    readings.push(read_entry(entry, next_hour, counter, at > 0 or counter == 0))
    next_hour = entry.hour + 1
    counter = entry.counter
  }

  readings
}

// Gives a reading for each hour that has a line.
pub fn read_hours(log: [Entry], start: CounterStart = :at_zero) -> List<Reading> {
  // Each hour from the first line to the last is counted once, as a reading or as missed.
  claim if log.size > 0 {
    result.size + result.sum(reading => reading.missed) == log[log.size - 1].hour - log[0].hour + 1
  }

  claim every reading in result { reading.was_reset == falls_in(log, reading.hour) }
  claim if start == :running {
    result.sum(reading => reading.tips) == tips_after_first_line(log)
  }

  // A log with a line an hour is read line for line.
  claim if every at in 1..log.size { log[at - 1].hour < log[at].hour } {
    if read_log(log, start: start) returns each_line { result == each_line }
  }

  lines = read_log(log, start: start)
  prove if start == :running { lines.sum(line => line.tips) == tips_after_first_line(log) }
  hours = join_hours(lines)
  prove every hour in hours {
    every at in 0..log.size {
      if lines[at].hour == hour.hour and lines[at].was_reset { hour.was_reset }
    }
  }

  hours
}

spec fn is_last_of_its_hour(lines: [Reading], at: Int) -> Bool {
  require 0 <= at < lines.size

  at == lines.size - 1 or lines[at + 1].hour > lines[at].hour
}

// Whether two readings are the same in all but their rain and their faults.
spec fn has_weather_of(hour: Reading, line: Reading) -> Bool {
  (hour.hour, hour.direction, hour.speed, hour.temperature)
      == (line.hour, line.direction, line.speed, line.temperature)
    and (hour.sunlight, hour.counter, hour.airfield) == (line.sunlight, line.counter, line.airfield)
}

// Whether an hour has the tips of just its own lines, and a reset or a baseline if any of them has.
spec fn has_rain_of(hour: Reading, lines: [Reading]) -> Bool {
  hour.tips == lines.sum(line => if line.hour == hour.hour { line.tips } else { 0 })
    and hour.was_reset == lines.any(line => line.hour == hour.hour and line.was_reset)
    and hour.has_baseline == lines.any(line => line.hour == hour.hour and line.has_baseline)
}

fn join_hours(lines: [Reading]) -> List<Reading> {
  proved require every at in 1..lines.size {
    lines[at - 1].hour <= lines[at].hour
      and lines[at].missed == max(lines[at].hour - lines[at - 1].hour - 1, 0)
  }

  claim result.is_empty() == lines.is_empty()
  claim if lines.size > 0 {
    (result[0].hour, result[0].missed) == (lines[0].hour, lines[0].missed)
      and result[result.size - 1].hour == lines[lines.size - 1].hour
      and result.size + result.sum(hour => hour.missed)
        == lines[lines.size - 1].hour - lines[0].hour + 1 + lines[0].missed
  }

  claim every at in 1..result.size {
    result[at].missed == result[at].hour - result[at - 1].hour - 1
  }

  claim if every at in 1..lines.size { lines[at - 1].hour < lines[at].hour } { result == lines }

  // The readings are just the hours that have a line, and each has its last line's weather.
  claim every line in lines {
    any hour in result { hour.hour == line.hour }
  }

  claim every hour in result {
    any at in 0..lines.size {
      is_last_of_its_hour(lines, at) and has_weather_of(hour, lines[at])
    }
  }

  // No tip is lost or moved to another hour, and nor is a reset.
  claim result.sum(hour => hour.tips) == lines.sum(line => line.tips)
  claim every hour in result { has_rain_of(hour, lines) }

  var hours = List<Reading>()
  for at, reading in lines {
    invariant hours.is_empty() == (at == 0)
    invariant if at > 0 {
      has_weather_of(hours[hours.size - 1], lines[at - 1])
        and hours.size + hours.sum(hour => hour.missed)
          == lines[at - 1].hour - lines[0].hour + 1 + lines[0].missed
    }

    invariant every i in 0..at { lines[i].hour <= lines[at - 1].hour }
    invariant every i in 0..hours.size - 1 { hours[i].hour < hours[hours.size - 1].hour }
    invariant every i in 1..hours.size { hours[i].missed == hours[i].hour - hours[i - 1].hour - 1 }
    invariant every i in 0..hours.size - 1 {
      any last in 0..at {
        is_last_of_its_hour(lines, last) and has_weather_of(hours[i], lines[last])
      }
    }

    invariant every hour in hours { has_rain_of(hour, lines[..at]) }

    if hours.last()?.hour == reading.hour {
      hours[hours.size - 1] = reading.joined_to(hours[hours.size - 1])
    } else {
      hours.push(reading)
    }
  }

  hours
}

// The later line stands for the hour, which keeps the rain and the faults of both.
fn Reading.joined_to(self, earlier: Reading) -> Reading {
  proved require @hour == earlier.hour

  Reading {
    ..self,
    missed: earlier.missed,
    tips: earlier.tips + @tips,
    was_reset: earlier.was_reset or @was_reset,
    has_baseline: earlier.has_baseline or @has_baseline,
  }
}

// The tips that truly came between two lines of the log. If the counter was reset in that time,
// however often, `early` is those before the last reset and `late` is those after it.
pub spec data Fall { is_reset: Bool, early: Size, late: Size }

// Whether a counter would give this log in this rain.
spec fn is_log_of(log: [Entry], start: CounterStart, falls: [Fall]) -> Bool {
  log.size == falls.size and every at in 0..log.size {
    log[at].counter
      == falls[at].late
        + if falls[at].is_reset { 0 } else { counter_before(log, start, at) + falls[at].early }
  }
}

// However many resets there are, seen or unseen, no stretch of the record has more rain than fell.
pub proof fn resets_invent_no_rain(
  log: [Entry],
  start: CounterStart,
  falls: [Fall],
  from: Int,
  to: Int,
) {
  require is_log_of(log, start, falls), 0 <= from <= to <= log.size
  claim if read_log(log, start: start) returns readings {
    readings[from..to].sum(reading => reading.tips)
      <= falls[from..to].sum(fall => fall.early + fall.late)
  }

  // A reset costs no rain outside its own reading, and one that's seen costs only what it wiped.
  claim if read_log(log, start: start) returns readings {
    every at in 0..log.size {
      if not falls[at].is_reset {
        readings[at].tips == falls[at].early + falls[at].late and not readings[at].was_reset
      } else if readings[at].was_reset {
        readings[at].tips == falls[at].late
      }
    }
  }
}

// A saved file has all of a log but where the vane was left in a calm.
spec fn as_saved(entry: Entry) -> Entry {
  if entry.speed < 3 { Entry { ..entry, vane: 0 } } else { entry }
}

// That changes no reading, apart from an invented record's rain in its first hour.
pub proof fn reopening_changes_no_reading(log: [Entry], start: CounterStart, at: Int) {
  require 0 <= at < log.size
  claim if read_log(log, start: start) returns shown {
    if read_log(log.map(as_saved), start: :running) returns opened {
      if at == 0 and shown[0].tips > 0 {
        start == :at_zero and opened[0] == Reading { ..shown[0], tips: 0, has_baseline: false }
      } else {
        opened[at] == shown[at]
      }
    }
  }
}

fn read_entry(
  entry: Entry,
  expected_hour: Size,
  last_counter: Size,
  has_baseline: Bool,
) -> Reading {
  proved require has_baseline or (entry.hour == expected_hour and entry.counter == last_counter)
  require entry.hour >= expected_hour - 1

  Reading {
    hour: entry.hour,
    missed: max(entry.hour - expected_hour, 0),
    direction: if entry.speed < calm_below { none } else { entry.vane },
    speed: entry.speed,
    temperature: entry.temperature,
    sunlight: entry.sunlight,
    counter: entry.counter,
    tips: tips_between(last_counter, entry.counter),
    was_reset: entry.counter < last_counter,
    has_baseline,
    airfield: entry.airfield,
  }
}
