import ./entries { Airfield, Entry }
import ./readings { read_hours }

fn blowing(speed: Size) -> Airfield { Airfield { speed } }

// The first hours of 2000. There's an outage at 04:00 and 05:00, and a reset at 07:00.
fn sample_readings() -> List<Reading> {
  read_hours([
    Entry { hour: 0, vane: 358, speed: 10, counter: 2, airfield: blowing(20) },
    Entry { hour: 1, vane: 2, speed: 12, counter: 7, airfield: blowing(20), temperature: 9 },
    Entry { hour: 2, vane: 2, speed: 0, counter: 8, airfield: blowing(2), temperature: 30 },
    Entry { hour: 3, vane: 90, speed: 20, counter: 8, airfield: blowing(22), temperature: 10 },
    Entry { hour: 6, vane: 90, speed: 19, counter: 50, airfield: blowing(22), temperature: 29 },
    Entry { hour: 7, vane: 180, speed: 5, counter: 10, airfield: blowing(6) },
  ])
}

fn whole(lens: Lens) -> Petal { total(sample_readings(), Selection {}, lens) }

test whole {
  :chance   => Petal { hours: 5, base: 5, bands: [0, 2, 1, 1] }
  :rainfall => Petal { hours: 5, base: 0, bands: [0, 3, 5, 10] }
  :wind     => Petal { hours: 6, base: 0, bands: [1, 2, 2, 1] }
  :shelter  => Petal { hours: 6, base: 92, bands: [0, 66, 0, 0] }
  :heat     => Petal { hours: 6, base: 6, bands: [0, 1, 1, 1] }
}

test "the rose has no calm rain and no rain from an outage" {
  rose = petals(sample_readings(), Selection {}, :direction, :rainfall)
  expect (rose[0].amount(), rose[9].amount(), rose[18].amount()) == (7, 0, 10)
  expect rose.sum(petal => petal.amount()) == 17
}

test "an arc reshapes the other dials, and not its own" {
  northerly = Selection { wind: :from(Dial.direction.arc(35, 0)) }
  hours = petals(sample_readings(), northerly, :hour, :rainfall)
  expect hours[..8].map(petal => petal.amount()) == [2, 5, 0, 0, 0, 0, 0, 0]
  expect petals(sample_readings(), northerly, :direction, :rainfall)[18].amount() == 10
}

test "a share needs ten hours, an amount of rain needs one, and a count needs none" {
  few = Petal { hours: 9, base: 9, bands: [0, 2, 1, 0] }
  enough = Petal { ..few, hours: 10, base: 10 }
  expect few.value(:chance) is none and few.value(:rainfall) == 3.0
  expect enough.value(:chance) == 30.0 and enough.value(:chance, lowest: 2) == 10.0
  expect Petal { hours: 50 }.value(:shelter) is none
  expect Petal { hours: 1 }.value(:rainfall) == 0.0 and Petal {}.value(:rainfall) is none
  expect Petal {}.value(:wind) == 0.0
}

test "the needle leaves out calms, and gives up when the rain comes from both sides" {
  small_hours = Selection { hours: Dial.hour.arc(23, 2) }
  northerly = needle(sample_readings(), small_hours, :direction, :rainfall)
  expect (northerly.weight, northerly.count, northerly.angle()) == (7, 2, some(1))
  expect needle(sample_readings(), Selection {}, :direction, :rainfall).angle() is none
}

test "the needles average across midnight and New Year" {
  new_year = 366 * 24
  readings = read_hours([Entry { hour: new_year - 25 }, Entry { hour: new_year + 25 }])
  expect needle(readings, Selection {}, :hour, :wind).angle() == 0
  expect needle(readings, Selection {}, :season, :wind).angle() == 0
}

test "with no airfield, a warm and windy hour counts for nothing on Shelter or False heat" {
  lens = each(Lens.shelter, :heat)
  readings = read_hours([Entry { hour: 0, speed: 20, temperature: 250 }])
  expect total(readings, Selection {}, lens) == Petal {}
  expect needle(readings, Selection {}, :direction, lens).weight == 0
}
