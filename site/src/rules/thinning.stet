// Which lines are kept from a log that has several an hour.
import ./readings { Entry, tips_between }

// Keeps each hour's last line, timed at the hour's start. An hour whose last line doesn't show all
// of its rain keeps every line as it is, since storms have to add up to the recorded tips.
pub fn thin(lines: [Entry]) -> List<Entry> {
  var kept = List<Entry>(), first = 0
  for last, line in lines {
    if lines.get(last + 1)?.hour == line.hour { continue }
    if hides_tips(lines, first, last) {
      kept.extend(lines[first..last + 1])
    } else {
      kept.push(Entry { ..line, minute: 0 })
    }

    first = last + 1
  }

  kept
}

// Whether an hour's lines recorded other tips than its last line would alone. That takes a reset
// within the hour, or rain in the log's first hour, whose last line has nothing to count from.
fn hides_tips(lines: [Entry], first: Size, last: Size) -> Bool {
  var recorded = 0
  for at in max(first, 1)..=last {
    recorded += tips_between(lines[at - 1].counter, lines[at].counter)
  }

  shown = if first == 0 { 0 } else { tips_between(lines[first - 1].counter, lines[last].counter) }
  recorded != shown
}
