import ../testing/logs { counted }

test "rain is the rise in the counter" {
  expect counted([(0, 2), (1, 2), (2, 7)]).map(reading => reading.tips) == [2, 0, 5]
}

test "a reset in the rain keeps the tips that came after it" {
  readings = counted([(0, 90), (1, 3), (2, 4), (3, 0), (4, 0)])
  expect readings.map(reading => reading.tips) == [90, 3, 1, 0, 0]
  expect readings.map(reading => reading.was_reset) == [false, true, false, true, false]
}

test "rain in an outage is kept, but isn't given to the hour when the station came back" {
  readings = counted([(0, 1), (5, 9), (6, 11)])
  expect readings.map(reading => reading.missed) == [0, 4, 0]
  expect readings.map(reading => reading.tips) == [1, 8, 2]
  expect readings.map(reading => reading.timed_tips()) == [some(1), none, some(2)]
}

test "the vane is ignored in a calm" {
  readings =
    read_hours([Entry { hour: 0, vane: 90, speed: 2 }, Entry { hour: 1, vane: 90, speed: 3 }])
  expect readings.map(reading => reading.direction) == [none, some(90)]
}

fn is_suspect_at(speed: Size, sunlight: Size) -> Bool {
  read_hours([Entry { hour: 0, speed, sunlight }])[0].is_suspect()
}

test is_suspect_at {
  2, 400 => true
  2, 399 => false
  3, 900 => false
  0, 0   => false
}

test "an empty log has no readings" { expect read_hours([]).is_empty() }

// The rain of two hours, from a counter that was already running.
fn running_tips(first: Size, second: Size) -> List<Size?> {
  log = [Entry { hour: 50, counter: first }, Entry { hour: 51, counter: second }]
  read_hours(log, start: :running).map(reading => reading.timed_tips())
}

test running_tips {
  5000, 5003 => [none, some(3)]
  5000, 2    => [none, some(2)]
  0, 3       => [some(0), some(3)]
}

test "an hour with several lines has its last line's weather, and the rain and faults of them all" {
  log = [
    Entry { hour: 7, counter: 50 },
    Entry { hour: 10, vane: 90, speed: 9, counter: 55 },
    Entry { hour: 10, vane: 80, speed: 8, counter: 0 },
    Entry { hour: 10, vane: 70, speed: 2, counter: 2 },
    Entry { hour: 11, vane: 60, speed: 6, counter: 3 },
  ]

  hours = read_hours(log, start: :running)
  expect hours.map(reading => (reading.hour, reading.missed, reading.tips, reading.was_reset))
    == [(7, 0, 0, false), (10, 2, 7, true), (11, 0, 1, false)]
  expect (hours[1].direction, hours[1].speed, hours[1].counter) == (none, 2, 2)
}

test "the first hour has the tips that came after its first line" {
  log = [Entry { hour: 9, counter: 40 }, Entry { hour: 9, counter: 43 }]
  expect read_hours(log, start: :running).map(reading => reading.timed_tips()) == [some(3)]
}
