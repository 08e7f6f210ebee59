// Stretches of the record's hours.
import ./readings { Reading }

pub data Span { first: Int, hours: Int }

pub fn Span.end(self) -> Int { @first + @hours }
pub fn Span.has(self, hour: Int) -> Bool { @first <= hour < @end() }

pub fn Span.first_day(self) -> Int { @first / 24 }
pub fn Span.last_day(self) -> Int { (@end() - 1) / 24 }
pub fn Span.day_count(self) -> Int { @last_day() - @first_day() + 1 }

// The hours that are in both spans, of which there may be none.
pub fn Span.overlap(self, other: Span) -> Span {
  first = max(@first, other.first)
  Span { first, hours: max(min(@end(), other.end()) - first, 0) }
}

// A record's hours, from its first reading to its last.
pub fn extent_of(readings: [Reading]) -> Span {
  require readings.size > 0

  first = readings[0].hour
  Span { first, hours: readings[readings.size - 1].hour - first + 1 }
}

// The unbroken stretches of readings that pass a test. An outage breaks a stretch.
pub fn spans_where(readings: [Reading], is_wanted: fn(Reading) -> Bool) -> List<Span> {
  claim result.sum(span => span.hours) == readings.count(reading => is_wanted(reading))
  claim every reading in readings {
    if is_wanted(reading) {
      any span in result { span.has(reading.hour) }
    }
  }

  var spans = List<Span>()
  for reading in readings {
    invariant every span in spans { span.hours > 0 }

    if not is_wanted(reading) { continue }
    if spans.last()?.end() == reading.hour {
      spans[spans.size - 1].hours += 1
    } else {
      spans.push(Span { first: reading.hour, hours: 1 })
    }
  }

  spans
}

// The outage that ended with this reading.
pub fn outage_before(reading: Reading) -> Span? {
  if not reading.follows_outage() { return none }
  Span { first: reading.earliest_hour(), hours: reading.missed }
}

// The hours whose rain is unknown, if this reading's isn't timed. They are those of any outage
// before it, and its own.
pub fn unknown_rain(reading: Reading) -> Span? {
  claim (result is none) == (reading.rain == :timed)
  claim if result is some(span) {
    span.first == reading.hour - reading.missed and span.end() == reading.hour + 1
  }

  if reading.rain == :timed { return none }
  Span { first: reading.earliest_hour(), hours: reading.missed + 1 }
}

pub fn readings_in(readings: [Reading], span: Span) -> [Reading] {
  from = readings.partition_point(reading => reading.hour < span.first)
  readings[from..readings.partition_point(reading => reading.hour < span.end())]
}

// The readings that get a mark, where each mark needs this many hours of room.
pub fn spaced_out(readings: [Reading], room: Int) -> List<Reading> {
  require room >= 1
  claim every mark in result { readings.has(mark) }
  claim every at in 1..result.size { result[at].hour - result[at - 1].hour >= room }

  // In a record that's in order, a reading only goes without where it would crowd a mark.
  claim if every at in 1..readings.size { readings[at - 1].hour < readings[at].hour } {
    every reading in readings {
      any mark in result { (reading.hour - mark.hour).abs() < room }
    }
  }

  var marks = List<Reading>()
  for done, reading in readings {
    invariant if every at in 1..readings.size { readings[at - 1].hour < readings[at].hour } {
      (marks.is_empty() or (done > 0 and marks[marks.size - 1].hour <= readings[done - 1].hour))
        and every seen in readings[..done] {
          any mark in marks { (seen.hour - mark.hour).abs() < room }
        }
    }

    if marks.last() is some(last) and reading.hour - last.hour < room { continue }
    marks.push(reading)
  }

  marks
}

// Cuts a span at each midnight.
pub fn Span.by_day(self) -> List<Span> {
  var pieces = List<Span>(), first = @first
  while first < @end() {
    hours = min(24 - first % 24, @end() - first)
    pieces.push(Span { first, hours })
    first += hours
  }

  pieces
}

const fewest_days = 3

// Whole days of a record that have this span near their middle. A short record has all of its days.
pub fn Span.with_days_around(self, record: Span) -> Span {
  require 0 <= record.first <= @first and 1 <= @hours and @end() <= record.end()
  claim result.first <= @first and @end() <= result.end()
  claim record.first_day() <= result.first_day() and result.last_day() <= record.last_day()
  claim result.first % 24 == 0 and result.hours % 24 == 0
  claim min(72, 24 * record.day_count()) <= result.hours <= max(72, @hours + 46)

  days = max(@day_count(), min(fewest_days, record.day_count()))
  centred = @first_day() - (days - @day_count()) / 2
  Span {
    first: centred.clamp(record.first_day(), record.last_day() + 1 - days) * 24,
    hours: days * 24,
  }
}

// The hours that this span has of the day of `hour`, or else of its own nearest day.
pub fn Span.nearest_day(self, hour: Int) -> Span {
  require 0 <= @first and 1 <= @hours
  claim @first <= result.first < result.end() <= @end()
  claim every other in @first..@end() {
    result.has(other) == (other / 24 == hour.clamp(@first, @end() - 1) / 24)
  }

  @overlap(Span { first: hour.clamp(@first, @end() - 1) / 24 * 24, hours: 24 })
}
