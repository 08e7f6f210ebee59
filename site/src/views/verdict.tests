import test_tabs { css, open_tab }
import ../testing/logs { gap_log, new_year_log }
import ../testing/model {
  PlainHour, millimetres, partition, plain_hours, plain_storms, timed_tips, wet_percent,
}
import ../testing/steps { open_cleared, open_log, sweep }

with test_tabs

fn expected_evidence(record: [PlainHour], is_chosen: fn(PlainHour) -> Bool) -> Text {
  hours = record.filter(hour => is_chosen(hour))
  (east_storms, other_storms) = storm_counts(record, is_chosen)
  (east, others) =
    partition(hours.filter(hour => not hour.is_calm()), hour => hour.is_from(45, 135))
  quarters = [("north", 315), ("east", 45), ("south", 135), ("west", 225)].map(((name, from)) => {
    (timed_tips(hours.filter(hour => hour.is_from(from, from + 90))), Text(name))
  })

  (tips, wettest) = quarters.max() else panic("there are no quarters")
  "It rains in {wet_percent(east).to_fixed(0)}% of the hours with an east wind ({east_storms.with_noun("storm", "storms")}), "
    + "and in {wet_percent(others).to_fixed(0)}% with any other ({other_storms.with_noun("storm", "storms")}). "
    + "The most rain in all, {millimetres(tips)}, comes from the {wettest}."
}

test "the verdict follows the season, and pays no heed to the rose's own arc" {
  (tab, hours) = (open_cleared(), plain_hours())
  sweep(tab, "direction", [200.0, 250.0])
  expect tab.texts(css(".verdict strong")) == ["The hunch holds."]
  expect tab.texts(css(".verdict .note")) == [expected_evidence(hours, _ => true)]

  sweep(tab, "season", [155.0, 235.0])
  summer = expected_evidence(hours, hour => 6 <= hour.date.month <= 8)
  expect tab.texts(css(".verdict .note")) == [summer]

  sweep(tab, "hour", [5.0])
  expect tab.texts(css(".verdict strong")) == ["Too few hours to tell at these times."]
}

test "the verdict and the wettest quarter follow the hours and the season together" {
  tab = open_tab("/?wind=calm&hours=20-3&season=33-5")
  winter_nights = expected_evidence(plain_hours(), hour => {
    (hour.clock >= 20 or hour.clock <= 3) and hour.date.month is 12 | 1 | 2
  })

  expect tab.texts(css(".verdict strong")) == ["The hunch holds at these times."]
  expect tab.texts(css(".verdict .note")) == [winter_nights]
}

test "east winds that are about as wet as the others give no verdict either way" {
  (tab, hours) = (open_tab("/?season=15-23"), plain_hours())
  summer = hours.filter(hour => 6 <= hour.date.month <= 8 and not hour.is_calm())
  (east, others) = partition(summer, hour => hour.is_from(45, 135))
  expect 1.0 / 1.5 < wet_percent(east) / wet_percent(others) < 1.5
  expect tab.texts(css(".verdict strong")) == ["No clear sign of it at these times."]
}

test "with too few hours, a wider arc is advised only if there's one of hours or of the year" {
  tab = open_log(new_year_log)
  for arcs in ["wind=all", "wind=5-13", "wind=calm"] {
    tab.visit("/?record=own&{arcs}")
    expect tab.texts(css(".verdict strong, .verdict .note"))
      == ["Too few hours to tell.", "The record has too little wind or rain to judge."]
  }

  for arcs in ["hours=22-0", "season=35-0", "hours=22-0&season=35-0"] {
    tab.visit("/?record=own&wind=all&{arcs}")
    expect tab.texts(css(".verdict .note"))
      == ["There’s too little wind or rain here to judge. Try a wider arc of hours or of the year."]
  }
}

test "an arc of the whole day or the whole year counts as none in the verdict's wording" {
  tab = open_log(gap_log)
  for arcs in ["hours=0-23&season=0-35", "hours=0-23", "season=0-35", "hours=5-4&season=20-19"] {
    tab.visit("/?record=own&wind=all&{arcs}")
    expect tab.texts(css(".verdict strong, .verdict .note"))
      == ["Too few hours to tell.", "The record has too little wind or rain to judge."]
  }

  for arcs in ["hours=0-22&season=0-35", "hours=0-23&season=0-34"] {
    tab.visit("/?record=own&wind=all&{arcs}")
    expect tab.texts(css(".verdict strong")) == ["Too few hours to tell at these times."]
    expect tab.has_text(css(".verdict .note"), "Try a wider arc")
  }

  tab.visit("/?record=1&hours=0-23&season=0-35")
  expect tab.texts(css(".verdict strong")) == ["The hunch holds."]
}

test "one February storm doesn't back a hunch that's wrong" {
  tab = open_tab("/?record=2&season=3-5")
  expect tab.texts(css(".verdict strong")) == ["Too few storms to tell at these times."]
  expect tab.texts(css(".verdict .note"))[0].starts_with(
    "It rains in 14% of the hours with an east wind (1 storm), and in 8% with any other (24 storms). "
  )
}

test "the wetter side needs five storms, and the other side needs none" {
  set_time_limit(120s)
  tab = open_tab("/")
  for (address, headline, evidence) in [
    ("record=1", "The hunch holds.", ["east wind (86 storms)", "other (297 storms)"]),
    ("record=2", "The hunch is wrong.", ["east wind (18 storms)", "other (301 storms)"]),
    (
      "record=1&season=6-8",
      "Too few storms to tell at these times.",
      ["east wind (4 storms)", "other ("],
    ),
    (
      "record=1&season=21-23",
      "The hunch holds at these times.",
      ["east wind (5 storms)", "other ("],
    ),
    (
      "record=2&season=17-17",
      "Too few storms to tell at these times.",
      ["east wind (0 storms)", "other (4 storms)"],
    ),
    (
      "record=2&season=16-16",
      "The hunch is wrong at these times.",
      ["east wind (0 storms)", "other (5 storms)"],
    ),
  ] {
    tab.visit("/?wind=all&{address}")
    expect tab.texts(css(".verdict strong")) == [headline]
    for words in evidence { expect tab.has_text(css(".verdict .note"), words) }
  }
}

test "the longest verdicts keep to their box, whose height is fixed" {
  set_time_limit(120s)
  tab = open_tab("/")
  tab.resize(each(1000, 1280), 800)
  for address in ["/?record=2&season=3-5", "/?hours=1-23"] {
    tab.visit(address)
    (box, note) = (tab.bounding_box(css(".verdict")), tab.bounding_box(css(".verdict .note")))
    expect note.y + note.height <= box.y + box.height + 1.0
  }
}

// The verdict on the hours of a record that pass a test.
fn expected_headline(record: [PlainHour], is_chosen: fn(PlainHour) -> Bool) -> Text {
  known = record.filter(hour => is_chosen(hour) and not hour.is_calm() and not hour.follows_outage)
  (east, others) = partition(known, hour => hour.is_from(45, 135))
  (east_wet, others_wet) = (east.count(hour => hour.tips > 0), others.count(hour => hour.tips > 0))
  if min(east.size, others.size) < 50 or east_wet + others_wet < 20 {
    return "Too few hours to tell"
  }

  (east_storms, other_storms) = storm_counts(record, is_chosen)
  if 2 * east_wet * others.size >= 3 * others_wet * east.size {
    if east_storms >= 5 { "The hunch holds" } else { "Too few storms to tell" }
  } else if 2 * others_wet * east.size >= 3 * east_wet * others.size {
    if other_storms >= 5 { "The hunch is wrong" } else { "Too few storms to tell" }
  } else {
    "No clear sign of it"
  }
}

// How many of a record's storms had a chosen wet hour with an east wind, and with any other.
fn storm_counts(record: [PlainHour], is_chosen: fn(PlainHour) -> Bool) -> (Int, Int) {
  storms = plain_storms(record).map(storm => {
    storm.filter(hour => is_chosen(hour) and not hour.is_calm() and not hour.follows_outage)
  })

  (
    storms.count(storm => storm.any(hour => hour.is_from(45, 135))),
    storms.count(storm => storm.any(hour => not hour.is_from(45, 135))),
  )
}

test "in every month, the verdict rests on enough hours and enough storms" {
  set_time_limit(120s)
  record = each(1, 2)
  (tab, hours) = (open_tab("/?record={record}&season=0-2"), plain_hours(seed: record))
  for month in 1..=12 {
    tab.visit("/?record={record}&season={3 * month - 3}-{3 * month - 1}")
    headline = expected_headline(hours, hour => hour.date.month == month)
    expect tab.texts(css(".verdict strong")) == ["{headline} at these times."]
    if headline != "Too few hours to tell" {
      evidence = expected_evidence(hours, hour => hour.date.month == month)
      expect tab.texts(css(".verdict .note")) == [evidence]
    }
  }
}
