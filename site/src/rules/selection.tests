import ./entries { Entry }
import ./readings { read_hours }

// A reading at this hour of the calendar, which begins on 1 January 2000.
fn reading_at(hour: Size, vane: Int = 0, speed: Size = 10) -> Reading {
  read_hours([Entry { hour, vane, speed }])[0]
}

test "an arc over north has the bearings on both sides of it" {
  northerly = Selection { wind: :from(Dial.direction.arc(35, 1)) }
  picked = [344, 345, 359, 0, 14, 15, 180].filter(vane => northerly.has(reading_at(0, vane: vane)))
  expect picked == [345, 359, 0, 14]
}

test "an arc over midnight has the late evening and the small hours" {
  night = Selection { hours: Dial.hour.arc(22, 1) }
  expect [21, 22, 23, 24, 25, 26, 36].filter(hour => night.has(reading_at(hour)))
    == [22, 23, 24, 25]
}

test "an arc over New Year has the end of one year and the start of the next" {
  holidays = Selection { season: Dial.season.arc(35, 0) }

  // These are 20, 21 and 31 December 2000, and then 1, 10 and 11 January.
  days = [354, 355, 365, 366, 375, 376]
  expect days.filter(day => holidays.has(reading_at(day * 24))) == [355, 365, 366, 375]
}

test "a calm reading is only picked as calm, wherever the vane was left" {
  (still, breezy) = (reading_at(0, vane: 90, speed: 2), reading_at(0, vane: 90))
  every_direction = Selection { wind: :from(Dial.direction.arc(0, 35)) }
  expect every_direction.has(breezy) and not every_direction.has(still)
  expect Selection { wind: :calm }.has(still) and not Selection { wind: :calm }.has(breezy)
}

test "a reading has to pass all three dials" {
  picked = Selection {
    wind: :from(Dial.direction.arc(9, 9)),
    hours: Dial.hour.arc(3, 3),
    season: Dial.season.arc(0, 0),
  }

  expect picked.has(reading_at(3, vane: 90))
  expect not picked.has(reading_at(3, vane: 270))
  expect not picked.has(reading_at(4, vane: 90))
  expect not picked.has(reading_at(3 + 100 * 24, vane: 90))
}

test "clearing the rose clears a choice of calm too" {
  expect Selection { wind: :calm }.uses(:direction)
  expect Selection { wind: :calm }.without(:direction).is_everything()
}
