import ./readings { read_hours }

// Thins lines that are 20 minutes apart from 00:00, and gives the times and counters that are left.
fn kept(counters: [Size]) -> Text {
  lines = List.filled_by(counters.size, at => {
    Entry { hour: at / 3, minute: at % 3 * 20, counter: counters[at] }
  })

  thin(lines).map(line => "{line.hour}:{line.minute.zero_pad(2)}={line.counter}").join(" ")
}

test "an hour's last line is kept, at the hour's start" {
  expect kept([]) == "" and kept([7]) == "0:00=7"
  expect kept([7, 7, 7, 8, 9, 12, 12, 13]) == "0:00=7 1:00=12 2:00=13"
}

test "a reset that hides no rain changes nothing" {
  expect kept([50, 50, 50, 50, 1, 2]) == "0:00=50 1:00=2"
  expect kept([50, 0, 0]) == "0:00=0"
}

test "an hour keeps all of its lines if dropping them would lose rain" {
  expect kept([40, 42, 42, 42, 43]) == "0:00=40 0:20=42 0:40=42 1:00=43"
  expect kept([50, 50, 50, 55, 0, 2, 2, 3]) == "0:00=50 1:00=55 1:20=0 1:40=2 2:00=3"
  expect kept([2, 2, 2, 0, 1, 2]) == "0:00=2 1:00=0 1:20=1 1:40=2"
}

type Gap = Int where 1 <= it <= 150
type FewTips = Int where 0 <= it <= 3

// Each line has a speed of its own, so that it can be told from the others.
fn lines_after(steps: [(Gap, FewTips)]) -> List<Entry> {
  var lines = List<Entry>(), time = 0
  for speed, (gap, counter) in steps {
    time += if gap < 120 { gap % 20 + 1 } else { gap }
    lines.push(Entry { hour: time / 60, minute: time % 60, speed, counter })
  }

  lines
}

test "every hour has its last line's weather, and just the tips that its lines recorded" (
  steps: List<(Gap, FewTips)>,
) {
  lines = lines_after(steps)
  var expected = Map<Int, (Size, Int)>()
  for at, line in lines {
    rise = if at == 0 { 0 } else { line.counter - lines[at - 1].counter }
    so_far = expected.get(line.hour)?.1 else 0
    expected[line.hour] = (line.speed, so_far + if rise < 0 { line.counter } else { rise })
  }

  hours = read_hours(thin(lines), start: :running)
  expect hours.map(reading => Int(reading.hour)) == expected.keys()
  expect hours.map(reading => (reading.speed, Int(reading.tips))) == expected.values()
  expect thin(thin(lines)) == thin(lines)
}

test "where it loses no rain, thinning is just what a spreadsheet would do" (
  steps: List<(Gap, FewTips)>,
) {
  var lines = lines_after(steps), counter = 100
  for at in 0..lines.size {
    if lines[at].hour > lines[0].hour { counter += lines[at].counter }
    lines[at].counter = counter
  }

  by_hand = Map.of(lines, line => (line.hour, Entry { ..line, minute: 0 })).values()
  expect thin(lines) == by_hand
}
