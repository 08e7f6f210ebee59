import test_tabs { BoundingBox, BrowserTab, css, open_blank_tab, open_tab }
import ./testing/model { share, plain_hours, timed_tips, wet_percent }
import ./testing/screen { alerts, captions, choices, drawn_value, heading }
import ./testing/steps { open_cleared }

with test_tabs

test "each petal of the rose is as long as its chance of rain" {
  (tab, hours) = (open_cleared(), plain_hours())
  for slot in 0..36 {
    expected = wet_percent(hours.filter(hour => hour.is_from(slot * 10 - 5, slot * 10 + 5)))
    expect drawn_value(tab, "direction", slot).is_near(expected, 0.02)
  }
}

test "each lens measures what it says" {
  (tab, hours) = (open_cleared(), plain_hours())
  noon = hours.filter(hour => hour.clock == 12)

  tab.click("Rainfall")
  late_december = hours.filter(hour => hour.date.month == 12 and hour.date.day > 20)
  expect drawn_value(tab, "season", 35).is_near(0.2 * F64(timed_tips(late_december)), 0.05)

  tab.click("Wind")
  expect drawn_value(tab, "hour", 12).is_near(F64(noon.size), 0.3)
  windy = noon.count(hour => hour.entry.speed >= 20)
  expect drawn_value(tab, "hour", 12, band: 3).is_near(F64(windy), 0.3)

  tab.click("Shelter")
  reached = share(noon.sum(hour => hour.entry.speed), noon.sum(hour => hour.airfield.speed))
  expect drawn_value(tab, "hour", 12).is_near(reached, 0.02)

  tab.click("False heat")
  high = noon.count(hour => hour.entry.temperature >= hour.airfield.temperature + 10)
  expect drawn_value(tab, "hour", 12).is_near(share(high, noon.size), 0.02)
}

test "a first visit opens on east winds, and Clear all lets them go for good" {
  tab = open_tab("/")
  expect choices(tab) == ["45° to 135°", "all day", "all year"]
  tab.click("Clear all")
  tab.reload()
  expect choices(tab) == ["anywhere", "all day", "all year"] and tab.is_disabled("Clear all")
}

test "a question sets the dials, its address can be shared, and Back undoes it" {
  tab = open_tab("/")
  tab.click("What brings rain on winter nights?")
  tab.click("What brings rain on winter nights?")
  friend = open_tab(tab.address(), browser: "friend")
  expect choices(friend) == ["anywhere", "20:00 to 04:00", "1 Dec to end of Feb"]
  expect friend.texts(css("#lens [aria-selected=true]")) == ["Rainfall"]
  expect friend.texts(css(".questions [aria-pressed=true]"))
    == ["What brings rain on winter nights?"]
  tab.back()
  expect choices(tab) == ["45° to 135°", "all day", "all year"]
}

test "the questions about the garden have answers on the dials" {
  tab = open_tab("/")
  tab.click("What blocks the wind?")
  expect drawn_value(tab, "direction", 31) < 40.0 and drawn_value(tab, "direction", 9) > 80.0
  tab.click("Is it the oak’s leaves?")
  expect drawn_value(tab, "season", 19) < 50.0 and drawn_value(tab, "season", 1) > 65.0
  tab.click("When does it read too warm?")
  expect drawn_value(tab, "hour", 12) > 70.0 and drawn_value(tab, "hour", 0) < 1.0
}

test "another record has other weather, and keeps the selection" {
  tab = open_tab("/")
  tab.click("Invent another record")
  expect choices(tab)[0] == "45° to 135°" and tab.has_text(css("hgroup"), "no. 2")
  expected = wet_percent(plain_hours(seed: 2).filter(hour => hour.is_from(85, 95)))
  expect drawn_value(tab, "direction", 9).is_near(expected, 0.02)
  expect tab.texts(css(".verdict strong")) == ["The hunch is wrong."]
}

test "the record after the last is the first, and so is one that's out of range" {
  tab = open_tab("/?record=9999&show=wind&wind=calm&hours=22-2")
  tab.click("Invent another record")
  expect tab.address() == "/?record=1&show=wind&wind=calm&hours=22-2&season=all"
  tab.visit("/?record=10000")
  expect heading(tab).ends_with("invented garden no. 1") and alerts(tab).is_empty()
}

test "the page fits a phone, and its dials stay put under a finger" {
  set_time_limit(120s)
  tab = open_cleared()
  tab.resize(each(360, 800, 1020), 740)
  before = tab.bounding_boxes(css(".dial > svg"))
  tab.click("What brings rain on winter nights?")
  tab.press_in("The wind rose", "right")
  expect not tab.overflows_horizontally(css("html"))
  after = tab.bounding_boxes(css(".dial > svg"))
  expect after.map(box => box.y - after[0].y) == before.map(box => box.y - before[0].y)
}

test "the longest readout stays under its dial, and moves no dial" {
  set_time_limit(120s)
  tab = open_tab("/?show=shelter&wind=all&season=5-6")
  tab.resize(each(360, 745, 1000, 1280), 800)
  before = tab.bounding_boxes(css(".dial > svg"))
  tab.press_in("The season dial", "down")
  expect captions(tab)[2].starts_with("21 Feb to end of Feb: ")
  expect not tab.overflows_horizontally(css(".caption"))
  after = tab.bounding_boxes(css(".dial > svg"))
  expect after.map(box => box.y - after[0].y) == before.map(box => box.y - before[0].y)
}

test "captions that say how few hours they have stay under their dials, and move no dial" {
  set_time_limit(120s)
  tab = open_tab("/?show=heat&wind=all")
  tab.resize(each(360, 745, 1000, 1280), 800)
  before = tab.bounding_boxes(css(".dial > svg"))
  tab.visit("/?show=heat&wind=28-30&hours=9-15&season=0-2")
  expect captions(tab)[0] == "Average direction of the high readings: 282° WNW, from only 1 hour"
  expect not tab.overflows_horizontally(css(".caption"))
  after = tab.bounding_boxes(css(".dial > svg"))
  expect after.map(box => box.y - after[0].y) == before.map(box => box.y - before[0].y)
}

test "a petal with too few hours for a share is marked, and isn't drawn as zero" {
  tab = open_tab("/?wind=9-9&season=0-8")
  east = plain_hours().filter(hour => hour.is_from(85, 95) and hour.date.month <= 3)
  thin = List.filled_by(24, clock => east.count(hour => hour.clock == clock) < 10)
  expect thin.has(true)
  expect List.filled_by(24, slot => tab.count(css(".dial-hour [data-slot='{slot}'] .unknown")) == 1)
    == thin

  // An amount of rain needs just one hour, which is wanting from some thirds of months.
  tab.click("Rainfall")
  gauged = plain_hours().filter(hour => hour.is_from(85, 95) and not hour.follows_outage)
  thirds = Set.of(gauged.map(hour => (hour.date.month, min((hour.date.day - 1) / 10, 2))))
  clocks = Set.of(gauged.filter(hour => hour.date.month <= 3).map(hour => hour.clock))
  expect thirds.size < 36 and tab.count(css(".dial-season .unknown")) == 36 - thirds.size
  expect tab.count(css(".dial-hour .unknown")) == 24 - clocks.size
  expect tab.count(css(".dial-direction .unknown")) == 0
}

test "the page stands up to random use" {
  set_time_limit(120s)
  open_tab("/").run_random_steps(40)
}

// Whether a chip comes within a pixel of any dial's labels.
fn is_a_chip_on_a_label(tab: BrowserTab) -> Bool {
  labels = tab.bounding_boxes(css(".dial .label"))
  tab.bounding_boxes(css(".choice")).any(chip => {
    around = BoundingBox {
      x: chip.x - 1.0,
      y: chip.y - 1.0,
      width: chip.width + 2.0,
      height: chip.height + 2.0,
    }

    labels.any(label => label.overlaps(around))
  })
}

test "on a phone, a long season's chip is clear of the months" {
  tab = open_tab("/?record=1&wind=all&hours=22-3&season=32-5")
  tab.resize(360, 740)
  expect choices(tab)[2] == "21 Nov to end of Feb" and not is_a_chip_on_a_label(tab)
}

test "at any width, with a mouse or a finger, the longest chips touch no label and no other chip" {
  set_time_limit(120s)
  tab = open_blank_tab()
  if each(false, true) { tab.add_touch_screen() }
  for wind in ["0-35", "11-35", "calm"] {
    tab.visit("/?wind={wind}&hours=22-3&season=14-5")
    for width in [320, 360, 412, 736, 737, 800, 992, 993, 1100, 1280, 1600] {
      tab.resize(width, 800)
      chips = tab.bounding_boxes(css(".choice"))
      expect not is_a_chip_on_a_label(tab) and not tab.overflows_horizontally(css("html"))
      expect chips.all(chip => chips.count(other => other.overlaps(chip)) == 1)
    }
  }
}

test "on a phone, all five tabs show whole, whichever is chosen" {
  set_time_limit(120s)
  tab = open_blank_tab()
  if each(false, true) { tab.add_touch_screen() }
  tab.visit("/")
  for width in [320, 360, 433] {
    tab.resize(width, 740)
    for title in ["False heat", "Shelter", "Wind", "Rainfall", "Chance of rain"] {
      tab.click(title)
      (row, labels) = (tab.bounding_box(css("#lens")), tab.bounding_boxes(css("#lens [role=tab]")))
      expect labels.size == 5 and not tab.overflows_horizontally(css("html, #lens, #lens *"))
      for label in labels {
        expect row.x <= label.x and label.x + label.width <= row.x + row.width + 0.1
        expect label.y == labels[0].y or width < 360
      }
    }
  }
}
