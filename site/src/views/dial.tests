import test_tabs { BrowserTab, css, open_tab }
import ../app { drawn_value }
import ../model { plain_hours, wet_percent }

with test_tabs

pub fn point(tab: BrowserTab, dial: Str, degrees: F64, radius: F64 = 120.0) {
  (x, y) = (radius * degrees.to_radians().sin(), -radius * degrees.to_radians().cos())
  tab.point_at(css(".dial-{dial} > svg"), x, y)
}

// Presses at the first angle and goes through the others, without letting go.
fn hold(tab: BrowserTab, dial: Str, path: [F64], radius: F64 = 120.0) {
  point(tab, dial, path[0], radius: radius)
  tab.pointer_down()
  for degrees in path[1..] { point(tab, dial, degrees, radius: radius) }
}

pub fn sweep(tab: BrowserTab, dial: Str, path: [F64], radius: F64 = 120.0) {
  hold(tab, dial, path, radius: radius)
  tab.pointer_up()
}

pub fn choices(tab: BrowserTab) -> List<Text> { tab.texts(css(".choice")) }

test "arcs sweep across north, midnight and New Year, either way round" {
  tab = open_tab("/")
  expect choices(tab) == ["anywhere", "all day", "all year"]
  sweep(tab, "direction", [330.0, 20.0])
  sweep(tab, "hour", [40.0, 335.0])
  sweep(tab, "season", [335.0, 55.0])
  expect choices(tab) == ["325° to 25°", "22:00 to 03:00", "1 Dec to end of Feb"]
  expect tab.count(css(".dial-hour .petal:not(.left-out)")) == 5
}

test "an arc reshapes the other dials while it's still being swept" {
  (tab, hours) = (open_tab("/"), plain_hours())
  sweep(tab, "season", [335.0, 55.0])
  hold(tab, "direction", [50.0, 130.0])
  winter = hours.filter(hour => hour.date.month is 12 | 1 | 2)
  expected = wet_percent(winter.filter(hour => hour.is_from(45, 135) and hour.clock == 23))
  expect drawn_value(tab, "hour", 23).is_near(expected, 0.02)

  // The rose itself still shows the winds outside its arc.
  outside = wet_percent(winter.filter(hour => hour.is_from(205, 215)))
  expect drawn_value(tab, "direction", 21).is_near(outside, 0.02)
}

test "an arc turns by its middle and stretches by its ends" {
  tab = open_tab("/")
  sweep(tab, "hour", [275.0, 325.0])
  sweep(tab, "hour", [305.0, 5.0])
  expect choices(tab)[1] == "22:00 to 02:00"
  sweep(tab, "hour", [31.0, 33.0], radius: 166.0)
  expect choices(tab)[1] == "22:00 to 02:00"
  sweep(tab, "hour", [30.0, 90.0], radius: 166.0)
  sweep(tab, "hour", [330.0, 300.0], radius: 166.0)
  expect choices(tab)[1] == "20:00 to 06:00"
}

test "a click picks one petal, and the dial's button clears it" {
  tab = open_tab("/")
  sweep(tab, "direction", [358.0])
  expect choices(tab)[0] == "355° to 5°"
  tab.click("Clear the wind rose")
  expect choices(tab)[0] == "anywhere"
}

test "the rose's hub shows and picks the calm hours" {
  (tab, calm) = (open_tab("/"), plain_hours().filter(hour => hour.is_calm()))
  tab.click("Wind")
  expect tab.texts(css(".dial-direction .hub-value")) == ["{calm.size.with_commas()} h"]
  sweep(tab, "direction", [0.0], radius: 5.0)
  expect choices(tab)[0] == "calm only"
  expect drawn_value(tab, "hour", 3).is_near(F64(calm.count(hour => hour.clock == 3)), 0.1)
  sweep(tab, "direction", [0.0], radius: 5.0)
  expect choices(tab)[0] == "anywhere"
}

test "Escape in the middle of a sweep brings the old arc back" {
  tab = open_tab("/")
  sweep(tab, "direction", [50.0, 130.0])
  hold(tab, "direction", [200.0, 250.0])
  expect choices(tab)[0] == "195° to 255°"
  tab.press("escape")
  point(tab, "direction", 280.0)
  tab.pointer_up()
  expect choices(tab)[0] == "45° to 135°"
}

test "a second finger doesn't disturb a sweep, and an interrupted touch leaves no arc" {
  (tab, rose, clock) = (open_tab("/"), css(".dial-direction > svg"), css(".dial-hour > svg"))
  tab.finger_down(rose, 0.0, -120.0)
  tab.finger_down(clock, 100.0, 10.0, finger: 2)
  tab.finger_move(clock, 10.0, 100.0, finger: 2)
  tab.finger_up(finger: 2)
  tab.finger_move(rose, 120.0, 0.0)
  expect choices(tab) == ["355° to 95°", "all day", "all year"]
  tab.cancel_touch()
  expect choices(tab) == ["anywhere", "all day", "all year"]
}

test "the keys make, turn, stretch and clear an arc" {
  tab = open_tab("/")
  tab.press_in("The hour dial", "right")
  expect choices(tab)[1] == "23:00 to 02:00"
  for key in ["left", "left", "right", "up", "up", "down"] { tab.press(key) }
  expect choices(tab)[1] == "22:00 to 02:00"
  tab.press("escape")
  tab.press_in("The wind rose", "c")
  expect choices(tab) == ["calm only", "all day", "all year"]
}
