import ../testing/logs { counted }
import ./entries { Entry }
import ./readings { read_hours }

fn totals(counters: [(Size, Size)]) -> List<Int> {
  find_storms(counted(counters)).map(storm => storm.tips)
}

// Readings for one hour after another, with this many tips in each.
fn hourly(tips: [Size]) -> List<Reading> {
  var log = List<Entry>(), counter: Size = 0
  for hour, fallen in tips {
    counter += fallen
    log.push(Entry { hour, counter })
  }

  read_hours(log)
}

test "five dry hours are a lull, and six end the storm" {
  lull = hourly([0, 2, 0, 0, 0, 0, 0, 3, 0])
  expect find_storms(lull) == [Storm { first: 1, last: 7, tips: 5 }]
  expect find_storms(lull)[0].hours(lull) == 7
  expect find_storms(hourly([2, 0, 0, 0, 0, 0, 0, 3])).map(storm => storm.tips) == [2, 3]
}

test "a dry record has no storms" {
  expect find_storms(hourly([0, 0, 0])).is_empty()
  expect find_storms([]).is_empty()
}

test "a storm goes on through a reset" { expect totals([(0, 40), (1, 45), (2, 3), (3, 4)]) == [49] }

test "a dry outage ends a storm, and a wet one doesn't" {
  expect totals([(0, 4), (20, 4), (21, 5)]) == [4, 1]
  expect totals([(0, 4), (20, 6), (21, 7)]) == [7]
}

test "a storm that fell unseen is as long as the outage" {
  readings = counted([(0, 0), (10, 8), (11, 8)])
  [storm] = find_storms(readings) else panic("there should be one storm")
  expect (storm.first_hour(readings), storm.hours(readings), storm.tips) == (1, 10, 8)
}

type DrySpell = Int where 0 <= it <= 9
type Shower = Int where 1 <= it <= 50

test "storms split at every long dry spell, and nowhere else" (weather: List<(DrySpell, Shower)>) {
  var tips = List<Size>(), expected = List<Int>()
  for (dry_hours, shower) in weather {
    tips.grow_by(dry_hours, 0)
    tips.push(shower)
    if expected.is_empty() or dry_hours >= 6 { expected.push(0) }
    expected[expected.size - 1] += shower
  }

  expect find_storms(hourly(tips)).map(storm => storm.tips) == expected
}
