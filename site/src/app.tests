import test_tabs { BrowserTab, css, open_tab }
import ./model { share, plain_hours, timed_tips, wet_percent }

with test_tabs

// Reads a petal's value off the drawing, by its length and the label on the outer ring.
pub fn drawn_value(tab: BrowserTab, dial: Str, slot: Int, band: Int = 0) -> F64 {
  shape = css(".dial-{dial} .petal[data-slot='{slot}'] .band-{band}")
  radius = 152.0 * number_in(tab.attribute(shape, "transform") else "")
  number_in(tab.texts(css(".dial-{dial} .scale"))[1]) * (radius - 38.0) / 114.0
}

pub fn number_in(text: Str) -> F64 {
  digits = text.bytes.filter(byte => byte.is_digit() or byte == '.')
  digits.utf8_lossy().to_float() else panic("there's no number in {text}")
}

test "each petal of the rose is as long as its chance of rain" {
  (tab, hours) = (open_tab("/"), plain_hours())
  for slot in 0..36 {
    expected = wet_percent(hours.filter(hour => hour.is_from(slot * 10 - 5, slot * 10 + 5)))
    expect drawn_value(tab, "direction", slot).is_near(expected, 0.02)
  }
}

test "each lens measures what it says" {
  (tab, hours) = (open_tab("/"), plain_hours())
  noon = hours.filter(hour => hour.clock == 12)

  tab.click("Rainfall")
  late_december = hours.filter(hour => hour.date.month == 12 and hour.date.day > 20)
  expect drawn_value(tab, "season", 35).is_near(0.2 * F64(timed_tips(late_december)), 0.05)

  tab.click("Wind")
  expect drawn_value(tab, "hour", 12).is_near(F64(noon.size), 0.3)
  windy = noon.count(hour => hour.entry.speed >= 20)
  expect drawn_value(tab, "hour", 12, band: 3).is_near(F64(windy), 0.3)

  tab.click("Shelter")
  reached = share(noon.sum(hour => hour.entry.speed), noon.sum(hour => hour.entry.airfield_speed))
  expect drawn_value(tab, "hour", 12).is_near(reached, 0.02)

  tab.click("False heat")
  high = noon.count(hour => hour.entry.temperature >= hour.entry.airfield_temperature + 10)
  expect drawn_value(tab, "hour", 12).is_near(share(high, noon.size), 0.02)
}
