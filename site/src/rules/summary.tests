import ./entries { Airfield, Entry }
import ./readings { read_hours }

test "a split keeps the selected hours, the rest and the outages' rain apart" {
  readings = read_hours([
    Entry { hour: 0, speed: 0, counter: 2, temperature: 100 },
    Entry { hour: 1, speed: 9, counter: 7, temperature: 110 },
    Entry { hour: 2, speed: 1, counter: 7, temperature: 120 },
    Entry {
      hour: 12,
      speed: 2,
      counter: 37,
      temperature: 260,
      airfield: Airfield { temperature: 230 },
      sunlight: 800,
    },
  ])
  Split { selected: calm, rest, outage_tips } = split(readings, Selection { wind: :calm })
  expect (calm.tips, rest.tips, outage_tips) == (2, 5, 30)
  expect (calm.hours, calm.calm_hours, calm.wet_hours, calm.timed_hours) == (3, 3, 1, 2)
  expect (calm.suspect_hours, calm.suspect_excess) == (1, some(30))
  expect (mean(calm.temperature, calm.hours), calm.trusted_temperature()) == (some(160), some(110))
}

test mean {
  7, 2  => 4
  -7, 4 => -2
  0, 0  => none
}
