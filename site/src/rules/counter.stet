// The rain bucket's counter, and how many tips it can fairly be said to have recorded.
import ./calendar { Hour }
import ./entries { Entry }

// An invented station's counter is at zero when its log begins, and a real one is already running.
pub type CounterStart = at_zero | running

// A counter that has fallen must have been reset, so all that it now shows is new.
pub fn tips_between(before: Size, after: Size) -> Int {
  claim result >= 0
  claim result == if after >= before { after - before } else { after }

  if after < before { after } else { after - before }
}

// A running counter's tips are counted from what its first line shows.
pub spec fn counter_before(log: [Entry], start: CounterStart, at: Int) -> Size {
  require 0 <= at <= log.size

  if at > 0 { return log[at - 1].counter }
  if start == :running and log.size > 0 { log[0].counter } else { 0 }
}

// Each later line records its counter's rise, or all that it shows after a fall.
pub spec fn tips_after_first_line(log: [Entry]) -> Int {
  range_list(0, log.size).sum(at => {
    if not (1 <= at < log.size) { return 0 }
    rise = log[at].counter - log[at - 1].counter
    if rise >= 0 { rise } else { log[at].counter }
  })
}

pub spec fn falls_in(log: [Entry], hour: Hour) -> Bool {
  any at in 1..log.size {
    log[at].hour == hour and log[at].counter < log[at - 1].counter
  }
}

// What the counter did since the line before, as a line in this hour shows it. It has a baseline
// if it's known what the counter showed before, without which no tips can be counted.
pub data Step { hour: Hour, tips: Size, was_reset: Bool, has_baseline: Bool }

// Gives the counter's step at each line of a log.
pub fn steps_of(log: [Entry], start: CounterStart) -> List<Step> {
  claim result.size == log.size

  // A reset is just a fall in the counter.
  claim every at in 0..log.size {
    result[at].hour == log[at].hour
      and result[at].tips == tips_between(counter_before(log, start, at), log[at].counter)
      and result[at].was_reset == (log[at].counter < counter_before(log, start, at))
  }

  // A counter can't have been under zero, so one that shows zero needs no line before it.
  claim every at in 0..log.size {
    result[at].has_baseline == (at > 0 or start == :at_zero or log[0].counter == 0)
  }

  // Unless there's a reset, the tips add up to just what the counter rose by.
  claim if result.all(step => not step.was_reset) {
    result.sum(step => step.tips)
      == counter_before(log, start, log.size) - counter_before(log, start, 0)
  }

  claim if start == :running { result.sum(step => step.tips) == tips_after_first_line(log) }

  first = log.first() else return []
  var steps = List<Step>(), before: Size = if start == :running { first.counter } else { 0 }
  for at, entry in log {
    steps.push(Step {
      hour: entry.hour,
      tips: tips_between(before, entry.counter),
      was_reset: entry.counter < before,
      has_baseline: at > 0 or before == 0,
    })

    before = entry.counter
  }

  steps
}

// The tips that truly came between two lines of the log. If the counter was reset in that time,
// however often, `early` is those before the last reset and `late` is those after it.
pub spec data Fall { is_reset: Bool, early: Size, late: Size }

// Whether a counter would give this log in this rain.
spec fn is_log_of(log: [Entry], start: CounterStart, falls: [Fall]) -> Bool {
  log.size == falls.size and every at in 0..log.size {
    log[at].counter
      == falls[at].late
        + if falls[at].is_reset { 0 } else { counter_before(log, start, at) + falls[at].early }
  }
}

// However many resets there are, seen or unseen, no stretch of the record has more rain than fell.
pub proof fn resets_invent_no_rain(
  log: [Entry],
  start: CounterStart,
  falls: [Fall],
  from: Int,
  to: Int,
) {
  require is_log_of(log, start, falls), 0 <= from <= to <= log.size
  claim if steps_of(log, start) returns steps {
    steps[from..to].sum(step => step.tips) <= falls[from..to].sum(fall => fall.early + fall.late)
  }

  // A reset costs no rain outside its own line, and one that's seen costs only what it wiped.
  claim if steps_of(log, start) returns steps {
    every at in 0..log.size {
      if not falls[at].is_reset {
        steps[at].tips == falls[at].early + falls[at].late and not steps[at].was_reset
      } else if steps[at].was_reset {
        steps[at].tips == falls[at].late
      }
    }
  }
}
