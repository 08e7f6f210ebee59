import test_tabs { BrowserTab, css, open_tab }
import time
import ../rules/lens { Lens }
import ../testing/model { PlainHour, degrees_apart, plain_average, plain_hours, wet_percent }
import ../testing/screen { captions, choices, drawn_value, full_scale, number_in, value_at }
import ../testing/steps { hold, open_cleared, point, sweep }

with test_tabs

test "arcs sweep across north, midnight and New Year, either way round" {
  tab = open_cleared()
  expect choices(tab) == ["anywhere", "all day", "all year"]
  sweep(tab, "direction", [330.0, 20.0])
  sweep(tab, "hour", [40.0, 335.0])
  sweep(tab, "season", [335.0, 55.0])
  expect choices(tab) == ["325° to 25°", "22:00 to 03:00", "1 Dec to end of Feb"]
  expect tab.count(css(".dial-hour .petal:not(.left-out)")) == 5
}

test "an arc reshapes the other dials while it's still being swept" {
  (tab, hours) = (open_cleared(), plain_hours())
  sweep(tab, "season", [335.0, 55.0])
  hold(tab, "direction", [50.0, 130.0])
  winter = hours.filter(hour => hour.date.month is 12 | 1 | 2)
  expected = wet_percent(winter.filter(hour => hour.is_from(45, 135) and hour.clock == 23))
  expect drawn_value(tab, "hour", 23).is_near(expected, 0.02)

  // The rose itself still shows the winds outside its arc.
  outside = wet_percent(winter.filter(hour => hour.is_from(205, 215)))
  expect drawn_value(tab, "direction", 21).is_near(outside, 0.02)
}

test "an arc turns by its middle and stretches by its ends" {
  tab = open_cleared()
  sweep(tab, "hour", [275.0, 325.0])
  sweep(tab, "hour", [305.0, 5.0])
  expect choices(tab)[1] == "22:00 to 02:00"
  sweep(tab, "hour", [31.0, 33.0], radius: 166.0)
  expect choices(tab)[1] == "22:00 to 02:00"
  sweep(tab, "hour", [30.0, 90.0], radius: 166.0)
  sweep(tab, "hour", [330.0, 300.0], radius: 166.0)
  expect choices(tab)[1] == "20:00 to 06:00"
}

test "a click picks one petal, and the dial's button clears it" {
  tab = open_cleared()
  sweep(tab, "direction", [358.0])
  expect choices(tab)[0] == "355° to 5°"
  tab.click("Clear the wind rose")
  expect choices(tab)[0] == "anywhere"
}

test "the rose's hub shows and picks the calm hours" {
  (tab, calm) = (open_cleared(), plain_hours().filter(hour => hour.is_calm()))
  tab.click("Wind")
  expect tab.texts(css(".dial-direction .hub-value")) == ["{calm.size.with_commas()} h"]
  sweep(tab, "direction", [0.0], radius: 5.0)
  expect choices(tab)[0] == "calm only"
  expect drawn_value(tab, "hour", 3).is_near(F64(calm.count(hour => hour.clock == 3)), 0.1)
  sweep(tab, "direction", [0.0], radius: 5.0)
  expect choices(tab)[0] == "anywhere"
}

test "the rose's hub says that its number is for when it's calm, in words that fit it" {
  tab = open_tab("/?record=1")
  tab.resize(each(360, 800, 1280), 800)
  expect tab.texts(css(".dial-direction .hub text")) == ["1%", "when calm"]

  // The label is below the middle, where the hub is narrower.
  hub = tab.bounding_box(css(".dial-direction .hub circle"))
  expect tab.bounding_box(css(".dial-direction .hub-label")).width < 0.85 * hub.width
}

test "Escape in the middle of a sweep brings the old arc back" {
  tab = open_cleared()
  sweep(tab, "direction", [50.0, 130.0])
  hold(tab, "direction", [200.0, 250.0])
  expect choices(tab)[0] == "195° to 255°"
  tab.press("escape")
  point(tab, "direction", 280.0)
  tab.pointer_up()
  expect choices(tab)[0] == "45° to 135°"
}

test "a second finger doesn't disturb a sweep, and an interrupted touch leaves no arc" {
  (tab, rose, clock) = (open_cleared(), css(".dial-direction > svg"), css(".dial-hour > svg"))
  tab.finger_down(rose, 0.0, -120.0)
  tab.finger_down(clock, 100.0, 10.0, finger: 2)
  tab.finger_move(clock, 10.0, 100.0, finger: 2)
  tab.finger_up(finger: 2)
  tab.finger_move(rose, 120.0, 0.0)
  expect choices(tab) == ["355° to 95°", "all day", "all year"]
  tab.cancel_touch()
  expect choices(tab) == ["anywhere", "all day", "all year"]
}

test "the keys make, turn, stretch and clear an arc" {
  tab = open_cleared()
  tab.press_in("The hour dial", "right")
  expect choices(tab)[1] == "23:00 to 02:00"
  for key in ["left", "left", "right", "up", "up", "down"] { tab.press(key) }
  expect choices(tab)[1] == "22:00 to 02:00"
  tab.press("escape")
  tab.press_in("The wind rose", "c")
  expect choices(tab) == ["calm only", "all day", "all year"]
}

test "a run of keys is one step for Back" {
  tab = open_tab("/?wind=all&hours=6-8")
  for key in ["right", "right", "up"] { tab.press_in("The hour dial", key) }
  expect choices(tab)[1] == "08:00 to 12:00"
  tab.back()
  expect choices(tab)[1] == "06:00 to 09:00"
}

test "Delete and Backspace clear an arc" {
  tab = open_tab("/?wind=all&hours=6-8")
  tab.press_in("The hour dial", each("delete", "backspace"))
  expect choices(tab)[1] == "all day"
}

test "a drag inside an arc of the whole circle starts a new arc" {
  tab = open_tab("/?wind=all&hours=0-23")
  sweep(tab, "hour", [100.0, 130.0])
  expect choices(tab)[1] == "06:00 to 09:00"
}

test "the needles average across north, midnight and New Year" {
  (tab, hours) = (open_cleared(), plain_hours())
  tab.click("Wind")
  sweep(tab, "hour", [335.0, 25.0])
  sweep(tab, "season", [335.0, 25.0])
  expect captions(tab)[1] == "Average time of these hours: 00:00"
  needle = number_in(tab.attribute(css(".dial-hour .needle"), "transform") else "")
  expect needle.is_near(360.0, 1.0)
  expect captions(tab)[2].strip_prefix("Average date of these hours: ")
    is some("30 or 31 Dec" | "1 Jan")

  tab.click("Clear the hour dial")
  tab.click("Clear the season dial")
  sweep(tab, "direction", [350.0, 30.0])
  northerly = hours.filter(hour => hour.is_from(345, 35))
  mean = F64(northerly.sum(hour => (hour.entry.vane + 180) % 360 - 180)) / F64(northerly.size)
  expect number_in(captions(tab)[0]).is_near(mean, 0.6)
  expect number_in(tab.attribute(css(".needle"), "transform") else "").is_near(mean, 0.6)
}

// An address with an arc on every dial, and the hours that each arc lets through.
const three_arcs = "wind=5-22&hours=8-18&season=12-26"

fn is_southeasterly(hour: PlainHour) -> Bool { hour.is_from(45, 225) }
fn is_daytime(hour: PlainHour) -> Bool { 8 <= hour.clock <= 18 }
fn is_summer(hour: PlainHour) -> Bool { 5 <= hour.date.month <= 9 }

fn needle_of(tab: BrowserTab, dial: Str) -> F64 {
  number_in(tab.attribute(css(".dial-{dial} .needle"), "transform") else "")
}

table subject_of(lens: Lens) -> Str {
  :chance   => "the wet hours"
  :rainfall => "the rain"
  :wind     => "these hours"
  :shelter  => "the wind"
  :heat     => "the high readings"
}

test "on every tab, the needles and their captions average what that tab measures" {
  lens = each(Lens.chance, :rainfall, :wind, :shelter, :heat)
  tab = open_tab("/?show={lens.name}&{three_arcs}")
  hours = plain_hours().filter(hour => {
    is_southeasterly(hour) and is_daytime(hour) and is_summer(hour)
  })

  // An hour's reading counts as half past, and a day is a degree.
  [some(direction), some(time_of_day), some(date)] = [
    model.average_direction(hours, lens),
    plain_average(hours.map(hour => (15.0 * F64(hour.clock) + 7.5, hour.weight(lens)))),
    plain_average(hours.map(hour => {
      (F64(30 * (hour.date.month - 1) + min(hour.date.day, 30) - 1), hour.weight(lens))
    })),
  ] else panic("these hours should have all three averages")

  // The page rounds to a whole degree.
  for (dial, expected) in [("direction", direction), ("hour", time_of_day), ("season", date)] {
    expect degrees_apart(needle_of(tab, dial), expected) < 0.55
  }

  degrees = needle_of(tab, "direction")
  minutes = (4.0 * needle_of(tab, "hour") / 10.0).round().to_int_clamped() * 10
  day = needle_of(tab, "season").to_int_clamped()
  month = time.month_names[day / 30].first_bytes(3)
  expect captions(tab) == [
    "Average direction of {subject_of(lens)}: {degrees.to_fixed(0)}° {model.compass_point(degrees)}",
    "Average time of {subject_of(lens)}: {(minutes / 60).zero_pad(2)}:{(minutes % 60).zero_pad(2)}",
    "Average date of {subject_of(lens)}: {day % 30 + 1} {month}",
  ]
}

test "on every tab, each hub totals its dial under both of the other arcs" {
  lens = each(Lens.chance, :rainfall, :wind, :shelter, :heat)
  (tab, hours) = (open_tab("/?show={lens.name}&{three_arcs}"), plain_hours())
  expect tab.texts(css(".hub-value"))
    == [
      hours.filter(hour => hour.is_calm() and is_daytime(hour) and is_summer(hour)),
      hours.filter(hour => is_southeasterly(hour) and is_summer(hour)),
      hours.filter(hour => is_southeasterly(hour) and is_daytime(hour)),
    ].map(inside => model.plain_reading(inside, lens))
}

test "on every tab, a petal of each dial is shaped by both of the other arcs" {
  lens = each(Lens.chance, :rainfall, :wind, :shelter, :heat)
  (tab, hours) = (open_tab("/?show={lens.name}&{three_arcs}"), plain_hours())

  // Each of these petals is outside its own dial's arc.
  rose = hours.filter(hour => hour.is_from(245, 255) and is_daytime(hour) and is_summer(hour))
  clock = hours.filter(hour => is_southeasterly(hour) and hour.clock == 7 and is_summer(hour))
  season = hours.filter(hour => {
    is_southeasterly(hour) and is_daytime(hour) and hour.date.month == 4 and hour.date.day > 20
  })

  for (dial, slot, inside) in [
    ("direction", 25, rose),
    ("hour", 7, clock),
    ("season", 11, season),
  ] {
    expected = model.plain_value(inside, lens)
    expect expected > 0.0 and drawn_value(tab, dial, slot).is_near(expected, 0.05)
  }
}

// The bearings of the points that a path goes through, apart from the centre.
fn bearings_along(tab: BrowserTab, selector: Str) -> List<Int> {
  path = tab.attribute(css(selector), "d") else ""
  path.replace("L 0 0 Z", "").split('A').map(piece => {
    [.., x, y] = piece.words().filter_map(word => word.to_float()) else panic("{path} has no point")
    bearing_of(x, y)
  })
}

fn bearing_of(x: F64, y: F64) -> Int {
  x.atan2(-y).to_degrees().round().to_int_clamped().floor_mod(360)
}

test "arcs, petals and labels are drawn where they belong, across the top too" {
  tab = open_tab("/?wind=34-2&hours=22-3&season=33-5")
  expect bearings_along(tab, ".dial-direction .arc") == [335, 0, 25]
  expect bearings_along(tab, ".dial-hour .arc") == [330, 15, 60]
  expect bearings_along(tab, ".dial-season .arc") == [330, 15, 60]
  expect bearings_along(tab, ".dial-direction [data-slot='9'] .band-0")[1] == 90
  expect bearings_along(tab, ".dial-season [data-slot='35'] .band-0")[1] == 355
  for (dial, text, bearing) in [
    ("direction", "W", 270), ("hour", "06", 90), ("season", "Dec", 345),
  ] {
    label = css(".dial-{dial} .label", text: text)
    [x, y] = ["x", "y"].filter_map(name => tab.attribute(label, name)?.to_float())
      else panic("{text} has no place")
    expect bearing_of(x, y) == bearing
  }
}

test "a sweep that strays over the very centre doesn't jump" {
  tab = open_cleared()
  hold(tab, "hour", [100.0, 130.0])
  point(tab, "hour", 290.0, radius: 5.0)
  tab.pointer_up()
  expect choices(tab)[1] == "06:00 to 09:00"
}

test "a hub, a key or a dial's button changes its own dial and nothing else" {
  tab = open_tab("/?record=2&show=heat&{three_arcs}")
  [wind, hours, season] = ["45° to 225°", "08:00 to 19:00", "1 May to 30 Sep"]
  expect choices(tab) == [wind, hours, season]

  sweep(tab, "direction", [0.0], radius: 5.0)
  expect choices(tab) == ["calm only", hours, season]
  sweep(tab, "direction", [0.0], radius: 5.0)
  expect choices(tab) == ["anywhere", hours, season]
  tab.press_in("The wind rose", "c")
  expect choices(tab) == ["calm only", hours, season]
  sweep(tab, "hour", [0.0], radius: 5.0)
  expect choices(tab) == ["calm only", "all day", season]
  tab.press_in("The hour dial", "right")
  expect choices(tab) == ["calm only", "23:00 to 02:00", season]
  tab.click("Clear the season dial")
  expect choices(tab) == ["calm only", "23:00 to 02:00", "all year"]
  expect tab.address() == "/?record=2&show=heat&wind=calm&hours=23-1&season=all"
}

test "winds that oppose each other, and calms, get no needle" {
  tab = open_cleared()
  tab.click("Wind")
  sweep(tab, "direction", [340.0, 70.0, 190.0])
  expect captions(tab)[0] == "No confident average direction"
  expect tab.count(css(".dial-direction .needle")) == 0
  tab.press("c")
  expect tab.count(css(".dial-direction .petal.left-out")) == 36
  expect captions(tab)[0] == "Calm hours have no direction"
  expect tab.count(css(".dial-direction .needle")) == 0
}

test "pointing at a petal reads it out" {
  (tab, east) = (open_cleared(), plain_hours().filter(hour => hour.is_from(85, 95)))
  point(tab, "direction", 90.0)
  expect captions(tab)[0]
    == "85° to 95°: wet in {wet_percent(east).to_fixed(0)}% of {east.size} hours"
  tab.hover(css("h1"))
  expect not captions(tab)[0].starts_with("85°")
}

test "a petal is read out in the words of each tab" {
  (tab, noon) = (open_cleared(), plain_hours().filter(hour => hour.clock == 12))
  hours = "{noon.size.with_commas()} hours"
  for (title, expected) in [
    ("Rainfall", "{model.millimetres(model.timed_tips(noon))} in {hours}"),
    ("Wind", hours),
    ("Shelter", "{model.plain_reading(noon, :shelter)} of the airfield’s wind"),
    ("False heat", "high in {model.plain_reading(noon, :heat)} of {hours}"),
  ] {
    tab.click(title)
    point(tab, "hour", 187.0)
    expect captions(tab)[1] == "12:00 to 13:00: {expected}"
  }
}

fn outline_at_midnight(tab: BrowserTab) -> F64 {
  (first, _) = (tab.attribute(css(".dial-hour .usual"), "points") else "").cut(' ')
  (x, y) = first.cut(',')
  value_at(number_in(x).hypot(number_in(y else "")), full_scale(tab, "hour"))
}

test "the dashed outline is the whole record's shape, which for a total is shrunk to fit" {
  (tab, hours) = (open_tab("/"), plain_hours())
  midnight = hours.filter(hour => hour.clock == 0)
  expect tab.count(css(".usual")) == 2
  expect outline_at_midnight(tab).is_near(wet_percent(midnight), 0.02)

  // With no gap, it goes right round and back to where it began.
  corners = tab.attribute(css(".dial-hour .usual"), "points") else ""
  expect corners.words().list().size == 25 and corners.ends_with(corners.cut(' ').0)

  tab.click("Wind")
  easterly = hours.count(hour => hour.is_from(45, 135))
  expect outline_at_midnight(tab).is_near(F64(midnight.size * easterly) / F64(hours.size), 0.05)
}

test "a hub totals its whole dial, under the other dials' arcs" {
  tab = open_tab("/?show=wind&wind=5-13&hours=22-1")
  east = plain_hours().filter(hour => hour.is_from(45, 135))
  at_night = east.count(hour => hour.clock >= 22 or hour.clock <= 1)
  expect tab.texts(css(".hub-value"))[1..] == ["{east.size.with_commas()} h", "{at_night} h"]
}

test "the right button sweeps nothing, and a sweep that's left for another tab is dropped" {
  tab = open_cleared()
  point(tab, "hour", 100.0)
  tab.right_click(css(".dial-hour > svg"))
  expect choices(tab)[1] == "all day"
  hold(tab, "hour", [100.0, 130.0])
  expect choices(tab)[1] == "06:00 to 09:00"
  tab.hide()
  tab.show()
  expect choices(tab)[1] == "all day"
}

// Each of these petals has one reading that ended an outage, whose own hour's rain isn't known.
test "a chance of rain isn't said to rest on an hour whose rain is unknown" {
  tab = open_tab("/?wind=all&season=2-2")
  point(tab, "direction", 120.0)
  expect captions(tab)[0] == "115° to 125°: wet in 18% of 11 hours"

  tab.visit("/?record=2&wind=all&season=10-10")
  point(tab, "direction", 190.0)
  expect captions(tab)[0] == "185° to 195°: 9 hours, too little to tell"
  expect tab.count(css(".dial-direction [data-slot='19'] .unknown")) == 1
}

test "an arc of one petal reads it out, since nothing else gives its false heat under two arcs" {
  tab = open_tab("/?show=heat&wind=31-32&hours=8-18&season=12-26")
  tab.press_in("The wind rose", "down")
  petal =
    plain_hours().filter(hour => hour.is_from(305, 315) and is_daytime(hour) and is_summer(hour))
  expect captions(tab)[0]
    == "305° to 315°: high in {model.plain_reading(petal, :heat)} of {petal.size} hours"
}

test "on every tab and dial, the keys read out a petal just as the pointer does" {
  set_time_limit(120s)
  lens = each(Lens.chance, :rainfall, :wind, :shelter, :heat)
  tab = open_tab("/")
  for i, (dial, degrees, arcs) in [
    ("direction", 50.0, "wind=5-6&hours=8-18&season=12-26"),
    ("hour", 127.0, "wind=5-22&hours=8-9&season=12-26"),
    ("season", 125.0, "wind=5-22&hours=8-18&season=12-13"),
  ] {
    tab.visit("/?show={lens.name}&{arcs}")
    point(tab, dial, degrees)
    pointed = captions(tab)[i]
    tab.hover(css("h1"))
    expect captions(tab)[i] != pointed

    // Shrinking an arc of two petals leaves the first.
    tab.press_in(css(".dial-{dial} > svg"), "down")
    expect captions(tab)[i] == pointed
  }
}

test "rain that all fell on the 31st isn't dated the 30th" {
  tab = open_tab("/?wind=23-23&season=2-3")
  wet = plain_hours().filter(hour => {
    is_in_season = 21 <= hour.date.day_of_year() <= 41
    hour.tips > 0 and hour.is_from(225, 235) and is_in_season
  })

  expect wet.size > 0 and wet.all(hour => hour.date.day == 31)
  expect captions(tab)[2]
    == "Average date of the wet hours: 30 or 31 Jan, from only {wet.size} hours"
}

test "an average of fewer than ten hours says how few" {
  winter_nights = "/?record=1&show=rainfall&hours=22-2&season=33-5"
  tab = open_tab("{winter_nights}&wind=33-3")
  expect captions(tab)[0] == "Average direction of the rain: 325° NW, from only 2 hours"
  tab.visit("{winter_nights}&wind=28-4")
  expect captions(tab).count(caption => caption.ends_with(", from only 9 hours")) == 3
  tab.visit("{winter_nights}&wind=28-5")
  expect captions(tab).count(caption => caption.starts_with("Average")) == 3
  expect not captions(tab).any(caption => caption.contains("from only"))
}

test "a calm hour counts toward the average time, and not toward the average direction" {
  tab = open_tab("/?show=heat&wind=all&hours=11-12&season=0-2")
  high = plain_hours().filter(hour => {
    hour.weight(:heat) > 0 and hour.clock is 11 | 12 and hour.date.month == 1
  })

  windy = high.count(hour => not hour.is_calm())
  expect 0 < windy < high.size < 10
  expect captions(tab)[0].ends_with(", from only {windy.with_noun("hour", "hours")}")
  expect captions(tab)[1].ends_with(", from only {high.size} hours")
}
