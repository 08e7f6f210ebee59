import math
import ../rules/readings { read_hours }

test "a seed always gives the same log, and another seed gives another" {
  expect invent_log(1) == invent_log(1)
  expect invent_log(1) != invent_log(2)
}

test "a log spans the three years, with outages and resets" {
  readings = read_hours(invent_log(each(1..=12)))
  expect readings.size + readings.sum(reading => reading.missed) == 26_304
  expect readings.any(reading => reading.missed > 0 and reading.tips > 0)
  expect readings.any(reading => reading.was_reset and reading.tips > 0)
}

test "the tips that are read from a log are nearly all of the rain, and never more" {
  var rng = random.new(each(1..=12))
  hours = weather.invent_weather(edit rng, 0.5)
  fallen = math.sum_of(hours, hour => hour.rain)
  recorded = 0.2 * F64(read_hours(log_weather(edit rng, hours)).sum(reading => reading.tips))
  expect 0.98 * fallen < recorded <= fallen
}

test "hours that are marked as suspect really do read high" {
  suspects = read_hours(invent_log(each(1..=3))).filter(reading => reading.is_suspect())
  expect suspects.size > 100
  expect suspects.all(reading => reading.excess_heat() is some(excess) and excess > 0)
}
