// Stretches of the record's hours.
import ./calendar { record_days }
import ./readings { Reading }

pub data Span { first: Int, hours: Int }

pub fn Span.end(self) -> Int { @first + @hours }
pub fn Span.has(self, hour: Int) -> Bool { @first <= hour < @end() }

// The unbroken stretches of readings that pass a test. An outage breaks a stretch.
pub fn spans_where(readings: [Reading], is_wanted: fn(Reading) -> Bool) -> List<Span> {
  claim result.sum(span => span.hours) == readings.count(reading => is_wanted(reading))
  claim every reading in readings {
    if is_wanted(reading) {
      any span in result { span.has(reading.hour) }
    }
  }

  var spans = List<Span>()
  for reading in readings {
    invariant every span in spans { span.hours > 0 }

    if not is_wanted(reading) { continue }
    if spans.last()?.end() == reading.hour {
      spans[spans.size - 1].hours += 1
    } else {
      spans.push(Span { first: reading.hour, hours: 1 })
    }
  }

  spans
}

// The outage that ended with this reading.
pub fn outage_before(reading: Reading) -> Span? {
  if reading.missed == 0 { return none }
  Span { first: reading.hour - reading.missed, hours: reading.missed }
}

// The hours in which a reading's tips may have fallen, if it ends an outage. Its own hour's rain is
// as unknown as theirs, so that's one more than the outage's length.
pub fn unknown_rain(reading: Reading) -> Span? {
  claim (result is none) == (reading.timed_tips() is not none)
  claim if result is some(span) {
    span.first == reading.hour - reading.missed and span.end() == reading.hour + 1
  }

  outage = try outage_before(reading)
  Span { ..outage, hours: outage.hours + 1 }
}

pub fn readings_in(readings: [Reading], span: Span) -> [Reading] {
  from = readings.partition_point(reading => reading.hour < span.first)
  readings[from..readings.partition_point(reading => reading.hour < span.end())]
}

// Cuts a span at each midnight.
pub fn Span.by_day(self) -> List<Span> {
  var pieces = List<Span>(), first = @first
  while first < @end() {
    hours = min(24 - first % 24, @end() - first)
    pieces.push(Span { first, hours })
    first += hours
  }

  pieces
}

const fewest_days = 3

// Whole days of the record that have this span near their middle.
pub fn Span.with_days_around(self) -> Span {
  require 0 <= @first and 1 <= @hours and @end() <= record_days * 24
  claim 0 <= result.first <= @first and @end() <= result.end() <= record_days * 24
  claim result.first % 24 == 0 and result.hours % 24 == 0
  claim 72 <= result.hours <= max(72, @hours + 46)

  needed = (@end() - 1) / 24 - @first / 24 + 1
  days = max(needed, fewest_days)
  first_day = (@first / 24 - (days - needed) / 2).clamp(0, record_days - days)
  Span { first: first_day * 24, hours: days * 24 }
}
