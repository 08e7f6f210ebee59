// Reads a log that has these hours and counter values.
pub fn counted(counters: [(Size, Size)]) -> List<Reading> {
  read_log(counters.map(((hour, counter)) => Entry { hour, counter }))
}

test "rain is the rise in the counter" {
  expect counted([(0, 2), (1, 2), (2, 7)]).map(reading => reading.tips) == [2, 0, 5]
}

test "a reset in the rain keeps the tips that came after it" {
  readings = counted([(0, 90), (1, 3), (2, 4), (3, 0), (4, 0)])
  expect readings.map(reading => reading.tips) == [90, 3, 1, 0, 0]
  expect readings.map(reading => reading.was_reset) == [false, true, false, true, false]
}

test "rain in an outage is kept, but isn't given to the hour when the station came back" {
  readings = counted([(0, 1), (5, 9), (6, 11)])
  expect readings.map(reading => reading.missed) == [0, 4, 0]
  expect readings.map(reading => reading.tips) == [1, 8, 2]
  expect readings.map(reading => reading.timed_tips()) == [some(1), none, some(2)]
}

test "the vane is ignored in a calm" {
  readings =
    read_log([Entry { hour: 0, vane: 90, speed: 2 }, Entry { hour: 1, vane: 90, speed: 3 }])
  expect readings.map(reading => reading.direction) == [none, some(90)]
}

fn is_suspect_at(speed: Size, sunlight: Size) -> Bool {
  read_log([Entry { hour: 0, speed, sunlight }])[0].is_suspect()
}

test is_suspect_at {
  2, 400 => true
  2, 399 => false
  3, 900 => false
  0, 0   => false
}

test "an empty log has no readings" { expect read_log([]).is_empty() }

// The rain of two hours, from a counter that was already running.
fn running_tips(first: Size, second: Size) -> List<Size?> {
  log = [Entry { hour: 50, counter: first }, Entry { hour: 51, counter: second }]
  read_log(log, start: :running).map(reading => reading.timed_tips())
}

test running_tips {
  5000, 5003 => [none, some(3)]
  5000, 2    => [none, some(2)]
  0, 3       => [some(0), some(3)]
}
