import test_tabs { css, open_tab }
import ../app { open_cleared }
import ../model { PlainHour, millimetres, partition, plain_hours, timed_tips, wet_percent }
import ./dial { sweep }

with test_tabs

pub fn expected_evidence(hours: [PlainHour]) -> Text {
  (east, others) =
    partition(hours.filter(hour => not hour.is_calm()), hour => hour.is_from(45, 135))
  quarters = [("north", 315), ("east", 45), ("south", 135), ("west", 225)].map(((name, from)) => {
    (timed_tips(hours.filter(hour => hour.is_from(from, from + 90))), Text(name))
  })

  (tips, wettest) = quarters.max() else panic("there are no quarters")
  "It rains in {wet_percent(east).to_fixed(0)}% of the hours with an east wind, "
    + "and in {wet_percent(others).to_fixed(0)}% with any other. "
    + "The most rain in all, {millimetres(tips)}, comes from the {wettest}."
}

test "the verdict follows the season, and pays no heed to the rose's own arc" {
  (tab, hours) = (open_cleared(), plain_hours())
  sweep(tab, "direction", [200.0, 250.0])
  expect tab.texts(css(".verdict strong")) == ["The hunch holds."]
  expect tab.texts(css(".verdict .note")) == [expected_evidence(hours)]

  sweep(tab, "season", [155.0, 235.0])
  summer = hours.filter(hour => 6 <= hour.date.month <= 8)
  expect tab.texts(css(".verdict .note")) == [expected_evidence(summer)]

  sweep(tab, "hour", [5.0])
  expect tab.texts(css(".verdict strong")) == ["Too few hours to tell at these times."]
}

test "the verdict and the wettest quarter follow the hours and the season together" {
  tab = open_tab("/?wind=calm&hours=20-3&season=33-5")
  winter_nights = plain_hours().filter(hour => {
    (hour.clock >= 20 or hour.clock <= 3) and hour.date.month is 12 | 1 | 2
  })

  expect tab.texts(css(".verdict strong")) == ["The hunch holds at these times."]
  expect tab.texts(css(".verdict .note")) == [expected_evidence(winter_nights)]
}

test "east winds that are about as wet as the others give no verdict either way" {
  (tab, hours) = (open_tab("/?season=15-23"), plain_hours())
  summer = hours.filter(hour => 6 <= hour.date.month <= 8 and not hour.is_calm())
  (east, others) = partition(summer, hour => hour.is_from(45, 135))
  expect 1.0 / 1.5 < wet_percent(east) / wet_percent(others) < 1.5
  expect tab.texts(css(".verdict strong")) == ["No clear sign of it at these times."]
}

test "one February storm doesn't back a hunch that's wrong" {
  tab = open_tab("/?record=2&season=3-5")
  expect tab.texts(css(".verdict strong")) == ["Too few storms to tell at these times."]
}
