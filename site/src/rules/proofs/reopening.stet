// Saving a record and opening it changes no reading.
part of readings

// A saved file has all of a log but where the vane was left in a calm.
spec fn as_saved(entry: Entry) -> Entry {
  if entry.speed < 3 { Entry { ..entry, vane: 0 } } else { entry }
}

// Only an invented record's first hour can change, by losing the tips of its first line. If that's
// its only line, its rain becomes unknown.
pub proof fn reopening_changes_no_reading(log: [Entry], start: CounterStart, at: Int) {
  spec saved = log.map(as_saved)
  claim if read_hours(log, start: start) returns shown {
    if read_hours(saved, start: :running) returns opened {
      opened.size == shown.size
        and if 0 <= at < shown.size {
          if at == 0 and start == :at_zero and log[0].counter > 0 {
            opened[0].tips == shown[0].tips - log[0].counter
              and (opened[0].rain == :timed) == (log.get(1)?.hour == log[0].hour)
              and shown[0] == Reading { ..opened[0], tips: shown[0].tips, rain: :timed }
          } else {
            opened[at] == shown[at]
          }
        }
    }
  }

  saving_keeps_the_weather(log, start, at)
  saving_keeps_the_later_steps(log, start)
  if read_hours(log, start: start) returns shown {
    if read_hours(saved, start: :running) returns opened {
      if steps_of(log, start) returns before {
        if steps_of(saved, :running) returns after {
          if 0 <= at < shown.size {
            prove (shown[at].hour == log[0].hour) == (at == 0)
            prove (log.get(1)?.hour == log[0].hour)
              == any i in 1..log.size { after[i].hour == log[0].hour }
            only_the_first_step_tells(shown[at], before, opened[at], after)
          }
        }
      }
    }
  }
}

proof fn saving_keeps_the_hour_ends(log: [Entry], count: Int) {
  claim hour_ends(log.map(as_saved), count) == hour_ends(log, count)

  if count > 0 { saving_keeps_the_hour_ends(log, count - 1) }
}

// Whether two readings are the same in all but their rain and their resets.
spec fn has_weather_of(one: Reading, other: Reading) -> Bool {
  (one.hour, one.missed, one.direction, one.speed)
      == (other.hour, other.missed, other.direction, other.speed)
    and (one.temperature, one.sunlight, one.counter, one.airfield)
      == (other.temperature, other.sunlight, other.counter, other.airfield)
}

proof fn saving_keeps_the_weather(log: [Entry], start: CounterStart, at: Int) {
  spec saved = log.map(as_saved)
  claim if read_hours(log, start: start) returns shown {
    if read_hours(saved, start: :running) returns opened {
      opened.size == shown.size
        and if 0 <= at < shown.size { has_weather_of(opened[at], shown[at]) }
    }
  }

  saving_keeps_the_hour_ends(log, log.size)
  spec ends = hour_ends(log, log.size)
  if read_hours(log, start: start) returns shown {
    if read_hours(saved, start: :running) returns opened {
      if 0 <= at < shown.size {
        prove is_as_logged(shown[at], log[ends[at]]) and is_as_logged(opened[at], saved[ends[at]])
        if at > 0 {
          prove is_as_logged(shown[at - 1], log[ends[at - 1]])
            and is_as_logged(opened[at - 1], saved[ends[at - 1]])
        }
      }
    }
  }
}

proof fn saving_keeps_the_later_steps(log: [Entry], start: CounterStart) {
  claim if steps_of(log, start) returns before {
    if steps_of(log.map(as_saved), :running) returns after {
      every at in 1..log.size { after[at] == before[at] }
    }
  }
}

// Two readings of one hour, from steps that are the same after the first.
proof fn only_the_first_step_tells(one: Reading, steps: [Step], other: Reading, others: [Step]) {
  require 0 < steps.size == others.size, steps[0].hour == others[0].hour
  require every at in 1..steps.size { steps[at] == others[at] }
  require not steps[0].was_reset, not others[0].was_reset
  require one.hour == other.hour, has_rain_of(one, steps), has_rain_of(other, others)
  claim one.was_reset == other.was_reset
  claim if one.hour != steps[0].hour or steps[0] == others[0] {
    one.tips == other.tips and (one.rain == :uncounted) == (other.rain == :uncounted)
  } else {
    one.tips - other.tips == steps[0].tips - others[0].tips
      and (one.rain != :uncounted)
        == (steps[0].has_baseline
          or any at in 1..steps.size { steps[at].hour == one.hour and steps[at].has_baseline })
      and (other.rain != :uncounted)
        == (others[0].has_baseline
          or any at in 1..steps.size { others[at].hour == one.hour and others[at].has_baseline })
  }
}
