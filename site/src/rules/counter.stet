// The rain bucket's counter, and how many tips it can fairly be said to have recorded.
import ./calendar { Hour }
import ./entries { Entry }

// An invented station's counter is at zero when its log begins, and a real one is already running.
pub type CounterStart = at_zero | running

// A counter that has fallen must have been reset, so all that it now shows is new.
pub fn tips_between(before: Size, after: Size) -> Int {
  claim result >= 0
  claim result == if after >= before { after - before } else { after }

  if after < before { after } else { after - before }
}

// A running counter's tips are counted from what its first line shows.
pub spec fn counter_before(log: [Entry], start: CounterStart, at: Int) -> Size {
  require 0 <= at <= log.size

  if at > 0 { return log[at - 1].counter }
  if start == :running and log.size > 0 { log[0].counter } else { 0 }
}

// Each later line records its counter's rise, or all that it shows after a fall.
pub spec fn tips_after_first_line(log: [Entry]) -> Int {
  range_list(0, log.size).sum(at => {
    if not (1 <= at < log.size) { return 0 }
    rise = log[at].counter - log[at - 1].counter
    if rise >= 0 { rise } else { log[at].counter }
  })
}

pub spec fn falls_in(log: [Entry], hour: Hour) -> Bool {
  any at in 1..log.size {
    log[at].hour == hour and log[at].counter < log[at - 1].counter
  }
}
