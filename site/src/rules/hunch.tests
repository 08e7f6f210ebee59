import ./entries { Entry }
import ./readings { read_hours }

fn verdict_for(east_wet: Int, east_hours: Int, other_wet: Int, other_hours: Int) -> Verdict {
  east = Chance { wet: east_wet, hours: east_hours }
  others = Chance { wet: other_wet, hours: other_hours }
  Evidence { east, others, east_storms: 5, other_storms: 5 }.verdict()
}

test verdict_for {
  15, 100, 100, 1000 => :holds
  14, 100, 100, 1000 => :unclear
  10, 100, 149, 1000 => :unclear
  10, 100, 150, 1000 => :contradicted
  49, 49, 0, 1000    => :too_few_hours
  19, 100, 0, 1000   => :too_few_hours
  0, 0, 0, 0         => :too_few_hours
}

// The other winds have 100 wet hours in 1,000, and the east has this many.
fn verdict_on_storms(east_wet: Int, east_storms: Int, other_storms: Int) -> Verdict {
  (east, others) = (Chance { wet: east_wet, hours: 1000 }, Chance { wet: 100, hours: 1000 })
  Evidence { east, others, east_storms, other_storms }.verdict()
}

test verdict_on_storms {
  200, 5, 1  => :holds
  200, 4, 50 => :too_few_storms
  50, 1, 5   => :contradicted
  50, 50, 4  => :too_few_storms
  100, 1, 1  => :unclear
}

// The first storm swings from east to west and back. The second falls in a calm and an outage,
// and has an east wind only in a lull and once the outage is over.
fn storms_by_side(selection: Selection) -> (Int, Int) {
  readings = read_hours([
    Entry { hour: 0, vane: 45, speed: 9, counter: 1 },
    Entry { hour: 1, vane: 135, speed: 9, counter: 2 },
    Entry { hour: 2, vane: 134, speed: 9, counter: 3 },
    Entry { hour: 11, counter: 3 },
    Entry { hour: 12, vane: 90, speed: 2, counter: 4 },
    Entry { hour: 13, vane: 90, speed: 9, counter: 4 },
    Entry { hour: 16, vane: 90, speed: 9, counter: 9 },
  ])
  evidence = weigh(readings, find_storms(readings), selection)
  (evidence.east_storms, evidence.other_storms)
}

test storms_by_side {
  Selection {}                              => (1, 1)
  Selection { wind: :calm }                 => (1, 1)
  Selection { hours: Dial.hour.arc(2, 0) }  => (1, 0)
  Selection { hours: Dial.hour.arc(1, 1) }  => (0, 1)
  Selection { hours: Dial.hour.arc(3, 23) } => (0, 0)
}

fn rose_with(amounts: [(Int, Int)]) -> List<Petal> {
  var rose = List.filled(36, Petal { base: 10 })
  for (slot, amount) in amounts { rose[slot].bands[1] = amount }
  rose
}

test "the east runs from 45° to 135°" {
  (east, others) = chances(rose_with([(4, 1), (5, 2), (13, 4), (14, 8)]))
  expect east == Chance { wet: 6, hours: 90 }
  expect others == Chance { wet: 9, hours: 270 }
}

test "the north's rain comes from both sides of north" {
  expect wettest_quarter(rose_with([(35, 3), (1, 3), (9, 5)])) == :north
  expect wettest_quarter(rose_with([])) is none
}
