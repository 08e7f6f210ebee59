// Turns a log's lines into its readings.
part of readings

import ./counter { CounterStart, Step, falls_in, steps_of, tips_after_first_line }
import ./entries { Entry }

spec fn is_last_of_its_hour(log: [Entry], at: Int) -> Bool {
  0 <= at < log.size and (at == log.size - 1 or log[at + 1].hour != log[at].hour)
}

// The positions of the lines that stand for their hours, among the log's first `count`.
spec fn hour_ends(log: [Entry], count: Int) -> [Int] {
  range_list(0, count).filter(at => is_last_of_its_hour(log, at))
}

// Everything that the instruments measured is passed on as it was logged, but for a calm's vane.
spec fn is_as_logged(reading: Reading, entry: Entry) -> Bool {
  reading.hour == entry.hour
    and reading.direction == (if entry.speed < calm_below { none } else { some(entry.vane) })
    and reading.speed == entry.speed
    and reading.temperature == entry.temperature
    and reading.sunlight == entry.sunlight
    and reading.counter == entry.counter
    and reading.airfield == entry.airfield
}

// Whether an hour has the tips of just its own lines, and a reset or a baseline if any of them has.
spec fn has_rain_of(reading: Reading, steps: [Step]) -> Bool {
  reading.tips == steps.sum(step => if step.hour == reading.hour { step.tips } else { 0 })
    and reading.was_reset == steps.any(step => step.hour == reading.hour and step.was_reset)
    and (reading.rain != :uncounted)
      == steps.any(step => step.hour == reading.hour and step.has_baseline)
}

// Gives a reading for each hour that has a line, from a log that's in order of time.
pub fn read_hours(log: [Entry], start: CounterStart = :at_zero) -> List<Reading> {
  claim every at in 1..log.size { log[at - 1].hour <= log[at].hour }

  // The readings are just the hours that have a line, and each has its last line's weather.
  spec ends = hour_ends(log, log.size)
  claim result.size == ends.size
  claim every i, at in ends { is_as_logged(result[i], log[at]) }
  claim every entry in log {
    any reading in result { reading.hour == entry.hour }
  }

  claim every later in 0..result.size {
    every earlier in 0..later { result[earlier].hour < result[later].hour }
  }

  // An outage is just the hours that have no line. A record begins with its first line, so no
  // outage comes before that.
  claim if log.size > 0 { (result[0].hour, result[0].missed) == (log[0].hour, 0) }
  claim every at in 1..result.size {
    result[at].missed == result[at].hour - result[at - 1].hour - 1
  }

  // Each hour from the first line to the last is counted once, as a reading or as missed.
  claim if log.size > 0 {
    result[result.size - 1].hour == log[log.size - 1].hour
      and result.size + result.sum(reading => reading.missed)
        == log[log.size - 1].hour - log[0].hour + 1
  }

  // No tip is lost or moved to another hour, and nor is a reset.
  claim if steps_of(log, start) returns steps {
    result.sum(reading => reading.tips) == steps.sum(step => step.tips)
      and every reading in result { has_rain_of(reading, steps) }
  }

  claim every reading in result { reading.was_reset == falls_in(log, reading.hour) }
  claim if start == :running {
    result.sum(reading => reading.tips) == tips_after_first_line(log)
  }

  // A log with a line an hour is read line for line.
  claim if every at in 1..log.size { log[at - 1].hour < log[at].hour } {
    if steps_of(log, start) returns steps {
      result.size == log.size and every at, reading in result {
        is_as_logged(reading, log[at])
          and (reading.tips, reading.was_reset, reading.rain != :uncounted)
            == (steps[at].tips, steps[at].was_reset, steps[at].has_baseline)
      }
    }
  }

  steps = steps_of(log, start)
  var readings = List<Reading>()
  for at, entry in log {
    invariant readings.is_empty() == (at == 0)
    invariant if at > 0 {
      is_as_logged(readings[readings.size - 1], log[at - 1])
        and readings.size + readings.sum(reading => reading.missed)
          == log[at - 1].hour - log[0].hour + 1
    }

    invariant if at > 0 { readings.size == hour_ends(log, at - 1).size + 1 }
    invariant every i, last in hour_ends(log, at - 1) { is_as_logged(readings[i], log[last]) }
    invariant every i in 0..at { log[i].hour <= log[at - 1].hour }
    invariant every i in 0..readings.size - 1 {
      readings[i].hour < readings[readings.size - 1].hour
    }

    invariant every i in 1..readings.size {
      readings[i].missed == readings[i].hour - readings[i - 1].hour - 1
    }

    invariant every reading in readings { has_rain_of(reading, steps[..at]) }

    if readings.last()?.hour == entry.hour {
      readings[readings.size - 1] = readings[readings.size - 1].with_later_line(entry, steps[at])
    } else {
      next_hour: Size = if at == 0 { entry.hour } else { log[at - 1].hour + 1 }
      readings.push(Reading.of_line(entry, steps[at], next_hour))
    }
  }

  readings
}

// `next_hour` is the one after the reading before, so any from there up to this line's were missed.
fn Reading.of_line(entry: Entry, step: Step, next_hour: Size) -> Reading {
  proved require step.has_baseline
    or (entry.hour == next_hour and step.tips == 0 and not step.was_reset)
  require entry.hour >= next_hour

  missed = entry.hour - next_hour
  Reading {
    hour: entry.hour,
    missed,
    direction: if entry.speed < calm_below { none } else { entry.vane },
    speed: entry.speed,
    temperature: entry.temperature,
    sunlight: entry.sunlight,
    counter: entry.counter,
    tips: step.tips,
    rain: if not step.has_baseline {
      :uncounted
    } else if missed > 0 {
      :from_outage
    } else {
      :timed
    },
    was_reset: step.was_reset,
    airfield: entry.airfield,
  }
}

// The later line stands for the hour, which keeps the rain and the faults of both.
fn Reading.with_later_line(self, entry: Entry, step: Step) -> Reading {
  proved require entry.hour == @hour and step.has_baseline

  both = Step { ..step, tips: @tips + step.tips, was_reset: @was_reset or step.was_reset }
  Reading.of_line(entry, both, @earliest_hour())
}
