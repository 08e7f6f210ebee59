// Which lines are kept from a log that has several an hour.
import ./counter { tips_after_first_line, tips_between }
import ./entries { Entry }

// What a spreadsheet would keep: each hour's last line, timed at the hour's start.
spec fn last_lines(lines: [Entry]) -> [Entry] {
  claim result.last() == lines.last().map(line => Entry { ..line, minute: 0 })

  last = lines.last() else return []
  before = last_lines(lines[..lines.size - 1])
  others = if before.last()?.hour == last.hour { before[..before.size - 1] } else { before }
  others + [Entry { ..last, minute: 0 }]
}

// Keeps each hour's last line, timed at the hour's start. An hour whose last line doesn't show all
// of its rain keeps every line as it is, since storms have to add up to the recorded tips.
pub fn thin(lines: [Entry]) -> List<Entry> {
  // No tip is lost or made up, and each hour still ends with its own last line.
  claim tips_after_first_line(result) == tips_after_first_line(lines)
  claim last_lines(result) == last_lines(lines)

  // Unless it would lose rain, every earlier line is dropped.
  claim if tips_after_first_line(last_lines(lines)) == tips_after_first_line(lines) {
    result == last_lines(lines)
  }

  var kept = List<Entry>(), first = 0
  for last, line in lines {
    invariant 0 <= first <= last and (last < lines.size or first == last)
    invariant if last < lines.size {
      every at in first..last { lines[at].hour == lines[last].hour }
    }

    invariant if 0 < first < lines.size { lines[first - 1].hour != lines[first].hour }
    invariant last_lines(kept) == last_lines(lines[..first])
    invariant tips_after_first_line(kept) == tips_after_first_line(lines[..first])
    invariant kept == last_lines(kept)
      or tips_after_first_line(last_lines(kept)) < tips_after_first_line(kept)

    if lines.get(last + 1)?.hour == line.hour { continue }
    spec hour = lines[first..last + 1]
    prove lines[..last + 1] == lines[..first] + hour
    proof adding_an_hour(lines[..first], hour)
    proof adding_an_hour(kept, hour)
    proof adding_an_hour(kept, [Entry { ..line, minute: 0 }])
    proof adding_an_hour(last_lines(kept), [Entry { ..line, minute: 0 }])
    if hides_tips(lines[..first].last(), lines[first..last + 1]) {
      kept.extend(lines[first..last + 1])
    } else {
      kept.push(Entry { ..line, minute: 0 })
    }

    first = last + 1
  }

  kept
}

// The tips that a line records. The log's first has nothing to count from.
fn tips_since(before: Entry?, line: Entry) -> Int {
  if before is some(earlier) { tips_between(earlier.counter, line.counter) } else { 0 }
}

// Whether an hour's lines recorded more tips than its last line would alone. That takes a reset
// within the hour, or rain in the log's first hour.
fn hides_tips(before: Entry?, hour: [Entry]) -> Bool {
  require hour.size > 0
  claim result
    == (tips_since(before, hour[0]) + tips_after_first_line(hour)
      > tips_since(before, hour[hour.size - 1]))

  var recorded = tips_since(before, hour[0])
  for at in 1..hour.size {
    recorded += tips_between(hour[at - 1].counter, hour[at].counter)
  }

  recorded > tips_since(before, hour[hour.size - 1])
}

proof fn adding_a_line(lines: [Entry]) {
  require lines.size > 0

  spec before = lines[..lines.size - 1]
  claim tips_after_first_line(lines)
    == tips_after_first_line(before) + tips_since(before.last(), lines[lines.size - 1])
}

// A new hour adds its last line and its own tips, which are never fewer than that line shows.
proof fn adding_an_hour(log: [Entry], hour: [Entry]) {
  require hour.size > 0, every line in hour { line.hour == hour[0].hour }
  require log.last()?.hour != hour[0].hour

  spec last = hour[hour.size - 1]
  spec tips = tips_since(log.last(), hour[0]) + tips_after_first_line(hour)
  claim last_lines(log + hour) == last_lines(log) + [Entry { ..last, minute: 0 }]
  claim tips_after_first_line(log + hour) == tips_after_first_line(log) + tips
  claim tips >= tips_since(log.last(), last)

  adding_a_line(hour)
  adding_a_line(log + hour)
  if hour.size > 1 { adding_an_hour(log, hour[..hour.size - 1]) }
}

// A log that has every line on the hour isn't changed.
pub proof fn an_hourly_log_is_kept_whole(lines: [Entry]) {
  require every line in lines { line.minute == 0 }
  require every at in 1..lines.size { lines[at - 1].hour < lines[at].hour }
  claim if thin(lines) returns kept { kept == lines }

  prove every count in 0..=lines.size { last_lines(lines[..count]) == lines[..count] }
}
