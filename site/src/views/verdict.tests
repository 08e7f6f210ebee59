import test_tabs { css, open_tab }
import ../app { open_cleared }
import ../model {
  PlainHour, millimetres, partition, plain_hours, plain_storms, timed_tips, wet_percent,
}
import ./dial { sweep }

with test_tabs

pub fn expected_evidence(hours: [PlainHour]) -> Text {
  (east, others) =
    partition(hours.filter(hour => not hour.is_calm()), hour => hour.is_from(45, 135))
  quarters = [("north", 315), ("east", 45), ("south", 135), ("west", 225)].map(((name, from)) => {
    (timed_tips(hours.filter(hour => hour.is_from(from, from + 90))), Text(name))
  })

  (tips, wettest) = quarters.max() else panic("there are no quarters")
  "It rains in {wet_percent(east).to_fixed(0)}% of the hours with an east wind, "
    + "and in {wet_percent(others).to_fixed(0)}% with any other. "
    + "The most rain in all, {millimetres(tips)}, comes from the {wettest}."
}

test "the verdict follows the season, and pays no heed to the rose's own arc" {
  (tab, hours) = (open_cleared(), plain_hours())
  sweep(tab, "direction", [200.0, 250.0])
  expect tab.texts(css(".verdict strong")) == ["The hunch holds."]
  expect tab.texts(css(".verdict .note")) == [expected_evidence(hours)]

  sweep(tab, "season", [155.0, 235.0])
  summer = hours.filter(hour => 6 <= hour.date.month <= 8)
  expect tab.texts(css(".verdict .note")) == [expected_evidence(summer)]

  sweep(tab, "hour", [5.0])
  expect tab.texts(css(".verdict strong")) == ["Too few hours to tell at these times."]
}

test "the verdict and the wettest quarter follow the hours and the season together" {
  tab = open_tab("/?wind=calm&hours=20-3&season=33-5")
  winter_nights = plain_hours().filter(hour => {
    (hour.clock >= 20 or hour.clock <= 3) and hour.date.month is 12 | 1 | 2
  })

  expect tab.texts(css(".verdict strong")) == ["The hunch holds at these times."]
  expect tab.texts(css(".verdict .note")) == [expected_evidence(winter_nights)]
}

test "east winds that are about as wet as the others give no verdict either way" {
  (tab, hours) = (open_tab("/?season=15-23"), plain_hours())
  summer = hours.filter(hour => 6 <= hour.date.month <= 8 and not hour.is_calm())
  (east, others) = partition(summer, hour => hour.is_from(45, 135))
  expect 1.0 / 1.5 < wet_percent(east) / wet_percent(others) < 1.5
  expect tab.texts(css(".verdict strong")) == ["No clear sign of it at these times."]
}

test "one February storm doesn't back a hunch that's wrong" {
  tab = open_tab("/?record=2&season=3-5")
  expect tab.texts(css(".verdict strong")) == ["Too few storms to tell at these times."]
}

// The verdict on the hours of a record that pass a test.
fn expected_headline(record: [PlainHour], is_chosen: fn(PlainHour) -> Bool) -> Text {
  known = record.filter(hour => is_chosen(hour) and not hour.is_calm() and not hour.follows_outage)
  (east, others) = partition(known, hour => hour.is_from(45, 135))
  (east_wet, others_wet) = (east.count(hour => hour.tips > 0), others.count(hour => hour.tips > 0))
  if min(east.size, others.size) < 50 or east_wet + others_wet < 20 {
    return "Too few hours to tell"
  }

  (east_storms, other_storms) = storm_counts(record, is_chosen)
  if 2 * east_wet * others.size >= 3 * others_wet * east.size {
    if east_storms >= 5 { "The hunch holds" } else { "Too few storms to tell" }
  } else if 2 * others_wet * east.size >= 3 * east_wet * others.size {
    if other_storms >= 5 { "The hunch is wrong" } else { "Too few storms to tell" }
  } else {
    "No clear sign of it"
  }
}

// How many of a record's storms had a chosen wet hour with an east wind, and with any other.
fn storm_counts(record: [PlainHour], is_chosen: fn(PlainHour) -> Bool) -> (Int, Int) {
  storms = plain_storms(record).map(storm => {
    storm.filter(hour => is_chosen(hour) and not hour.is_calm() and not hour.follows_outage)
  })

  (
    storms.count(storm => storm.any(hour => hour.is_from(45, 135))),
    storms.count(storm => storm.any(hour => not hour.is_from(45, 135))),
  )
}

test "in every month, the verdict rests on enough hours and enough storms" {
  set_time_limit(120s)
  record = each(1, 2)
  (tab, hours) = (open_tab("/?record={record}&season=0-2"), plain_hours(seed: record))
  for month in 1..=12 {
    tab.visit("/?record={record}&season={3 * month - 3}-{3 * month - 1}")
    headline = expected_headline(hours, hour => hour.date.month == month)
    expect tab.texts(css(".verdict strong")) == ["{headline} at these times."]
  }
}
