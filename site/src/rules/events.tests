import ../testing/logs { counted }
import ./dials { Dial }
import ./entries { Airfield, Entry }
import ./readings { read_hours }
import ./storms { find_storms }

// A storm whose wind swings right round, one that's reset, and one that falls in an outage.
fn listed(selection: Selection) -> List<StormEvent> {
  readings = read_hours([
    Entry { hour: 0, vane: 90, speed: 9, counter: 4 },
    Entry { hour: 1, vane: 270, speed: 9, counter: 8 },
    Entry { hour: 19, counter: 8 },
    Entry { hour: 20, vane: 350, speed: 9, counter: 11 },
    Entry { hour: 21, vane: 10, speed: 9, counter: 3 },
    Entry { hour: 40, counter: 3 },
    Entry { hour: 45, vane: 90, speed: 9, counter: 5 },
  ])
  storm_events(readings, find_storms(readings), selection)
}

test "a storm has a wind only if its rain came from one side" {
  expect listed(Selection {}).map(storm => (storm.began, storm.tips, storm.wind))
    == [(0, 8, none), (20, 6, some(0)), (41, 2, none)]
  expect listed(Selection {}).map(storm => (storm.has_outage, storm.has_reset))
    == [(false, false), (false, true), (true, false)]
}

test "a storm has a badge for an outage that brought no rain" {
  readings = counted([(0, 1), (3, 1), (4, 2)])
  [storm] = storm_events(readings, find_storms(readings), Selection {})
    else panic("there should be one storm")
  expect (storm.hours, storm.tips, storm.has_outage, storm.has_reset) == (5, 2, true, false)
}

test "a selection picks storms, and never changes their totals" {
  easterly = listed(Selection { wind: :from(Dial.direction.arc(5, 13)) })
  expect easterly.map(storm => (storm.tips, storm.selected_tips)) == [(8, 4)]
}

test "an arc round the whole day or year leaves out no storm, not even one in an outage" {
  (all_day, all_year) = (Dial.hour.arc(5, 4), Dial.season.arc(0, 35))
  expect listed(Selection { hours: all_day }) == listed(Selection {})
  expect listed(Selection { hours: all_day, season: all_year }) == listed(Selection {})
}

fn selected_in_outage(selection: Selection) -> Int? {
  listed(selection).first_where(storm => storm.has_outage)?.selected_tips
}

// That storm fell between 17:00 and 22:00 on 2 January, and may have come in a calm.
test selected_in_outage {
  Selection {}                                         => 2
  Selection { hours: Dial.hour.arc(17, 21) }           => 2
  Selection { season: Dial.season.arc(35, 0) }         => 2
  Selection { hours: Dial.hour.arc(5, 3) }             => 2
  Selection { season: Dial.season.arc(0, 34) }         => 2
  Selection { hours: Dial.hour.arc(18, 21) }           => none
  Selection { hours: Dial.hour.arc(17, 20) }           => none
  Selection { hours: Dial.hour.arc(20, 18) }           => none
  Selection { season: Dial.season.arc(1, 35) }         => none
  Selection { wind: :from(Dial.direction.arc(0, 35)) } => none
  Selection { wind: :calm }                            => none
}

test "a selection never changes where a storm came from" {
  expect listed(Selection { wind: :from(Dial.direction.arc(5, 13)) })[0].wind is none
  expect listed(Selection { hours: Dial.hour.arc(21, 21) }).map(storm => storm.wind) == [some(0)]
}

// A storm that has this many tips with an east wind, then in a calm, and then in an outage.
fn wind_of_storm(easterly: Size, calm: Size, unseen: Size) -> Angle? {
  readings = read_hours([
    Entry { hour: 0, vane: 90, speed: 9, counter: easterly },
    Entry { hour: 1, vane: 90, speed: 2, counter: easterly + calm },
    Entry { hour: 5, vane: 90, speed: 9, counter: easterly + calm + unseen },
  ])
  storm_events(readings, find_storms(readings), Selection {})[0].wind
}

test wind_of_storm {
  1, 99, 0 => none
  1, 0, 99 => none
  4, 2, 2  => none
  5, 2, 2  => 90
  1, 0, 0  => 90
}

test "a hot spell lasts while it's both calm and sunny" {
  readings = read_hours([
    Entry { hour: 10, sunlight: 500, temperature: 240, airfield: Airfield { temperature: 210 } },
    Entry { hour: 11, sunlight: 500, temperature: 250, airfield: Airfield { temperature: 230 } },
    Entry { hour: 12, sunlight: 500, temperature: 260, speed: 3 },
  ])
  expect hot_spells(readings, Selection {})
    == [HotSpell { began: 10, hours: 2, peak: 250, excess: 30 }]
  expect hot_spells(readings, Selection { hours: Dial.hour.arc(12, 9) }).is_empty()
}

test "each outage and reset is one fault" {
  expect faults(counted([(0, 5), (3, 7), (4, 1), (5, 9), (9, 2)])) == [
    Fault { began: 1, hours: 2, kind: :outage, tips: 2 },
    Fault { began: 4, hours: 1, kind: :reset, tips: 1 },
    Fault { began: 6, hours: 3, kind: :outage_and_reset, tips: 2 },
  ]
}

test "a running counter's first line is no storm, no fault and no part of a chance of rain" {
  readings =
    read_hours([Entry { hour: 50, counter: 7 }, Entry { hour: 51, counter: 7 }], start: :running)
  expect find_storms(readings).is_empty() and faults(readings).is_empty()
  expect petals.total(readings, Selection {}, :chance).base == 1
  expect readings.filter_map(spans.unknown_rain) == [Span { first: 50, hours: 1 }]
}
