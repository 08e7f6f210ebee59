import test_tabs { BrowserTab, css, open_tab }
import ../testing/logs { header, line_at, log_of, new_year_log }
import ../testing/model { PlainHour, millimetres, plain_hours, plain_storms, tenths }
import ../testing/screen { figures, number_in }
import ../testing/steps { open_cleared, open_log }

with test_tabs

fn title(tab: BrowserTab) -> Text { tab.texts(css(".close-up h2")).join("") }
fn note(tab: BrowserTab) -> Text { tab.texts(css(".close-up .note")).join("") }

fn open_row(tab: BrowserTab, row: Int) {
  tab.click(css(".row-link", text: tab.texts(css(".row-link"))[row]))
}

fn click_day(tab: BrowserTab, year: Int, day: Int) {
  tab.point_at("The hours of {year}", F64(day) + 0.5, 12.0)
  tab.pointer_down()
  tab.pointer_up()
}

test "the close-up starts on the largest storm, and a row opens its own" {
  tab = open_cleared()
  totals =
    plain_storms(plain_hours()).map(storm => storm.sum(hour => hour.tips)).sorted().reversed()
  expect note(tab).starts_with("The bucket recorded {totals[0]} tips, or {millimetres(totals[0])}.")
  open_row(tab, 4)
  expect note(tab).starts_with("The bucket recorded {totals[4]} tips, or {millimetres(totals[4])}.")
  (date, _) = tab.texts(css(".row-link[aria-current]")).join("").cut(',')
  expect title(tab) == "The storm of {date}"
}

test "a click on the timeline draws that day's rain, temperature and wind" {
  tab = open_cleared()
  click_day(tab, 2024, 70)
  expect title(tab) == "The day of 11 Mar 2024"
  shown = plain_hours().filter(hour => 69 * 24 <= hour.entry.hour < 72 * 24)
  [warmest, coldest, wettest, _, last_count, first_count] =
    tab.texts(css(".axis")).map(label => number_in(label)) else panic("there should be three rows")
  expect (first_count, last_count) == (F64(shown[0].entry.counter), F64(shown[71].entry.counter))

  wet = shown.filter(hour => hour.tips > 0)
  expect tab.count(css(".bar")) == wet.size
  for i, hour in wet {
    bar = css("rect.bar:nth-child({i + 1} of .bar)")
    drawn = wettest * number_in(tab.attribute(bar, "height") else "") / 78.0
    expect drawn.is_near(0.2 * F64(hour.tips), 0.01)
  }

  for (line, is_garden) in [(".garden", true), (".airfield", false)] {
    corners = (tab.attribute(css(line), "d") else "").words().map(word => number_in(word))
    for i, hour in shown {
      drawn = coldest + (warmest - coldest) * (160.0 - corners[2 * i + 1]) / 84.0
      logged = if is_garden { hour.entry.temperature } else { hour.airfield.temperature }
      expect drawn.is_near(0.1 * F64(logged), 0.01)
    }
  }

  arrow = tab.attribute(css(".arrow:nth-child(1 of .arrow)"), "transform") else ""
  expect arrow.contains("rotate({shown[0].entry.vane})")

  tab.point_at(css(".close-up > svg"), 524.0 * 30.5 / 72.0, 100.0)
  expect note(tab).starts_with("11 Mar, 06:00: {shown[30].entry.speed} km/h")
}

test "a reset and an outage are marked, and their rain is accounted for" {
  tab = open_tab("/")
  tab.click("Outages and resets")
  kinds = tab.texts(css(".logbook td:nth-child(2)"))
  open_row(tab, kinds.find("Counter reset") else panic("no reset is listed"))
  expect note(tab).contains("Its counter was reset.") and tab.count(css(".close-up .reset")) == 1

  tab.click("Rain recovered")
  tab.click("Rain recovered")
  open_row(tab, 0)
  most = plain_hours().filter(hour => hour.follows_outage).map(hour => hour.tips).max() else 0
  expect note(tab).contains("Of that, {millimetres(most)} fell in an outage.")
  expect tab.count(css(".close-up rect.outage")) == 1
  expect (tab.attribute(css(".counter"), "d") else "").bytes.count(byte => byte == 'M') == 2
}

test "a day in the middle of an outage says so" {
  (tab, hours) = (open_tab("/"), plain_hours())
  day = (List
      .filled_by(366, day => day)
      .first_where(day => hours.all(hour => hour.entry.hour / 24 != day)))
    else panic("no outage in 2024 lasts a whole day")
  click_day(tab, 2024, day)
  expect note(tab) == "Nothing was logged, since the station was out."
}

test "the days can be stepped through, as far as the ends of the record" {
  tab = open_tab("/")
  click_day(tab, 2026, 365)
  expect title(tab) == "The day of 31 Dec 2026" and tab.is_disabled("The day after")
  tab.press_in("The hours of 2024", "left")
  expect title(tab) == "The day of 30 Dec 2024"
  tab.click("The day after")
  tab.click("The day after")
  expect title(tab) == "The day of 1 Jan 2025"
  click_day(tab, 2024, 0)
  expect tab.is_disabled("The day before")
}

test "a storm that was opened in one record isn't carried into the next" {
  tab = open_cleared()
  open_row(tab, 3)
  tab.click("Invent another record")
  expect tab.texts(css(".row-link[aria-current]")) == tab.texts(css(".row-link"))[..1]
}

test "a calm, sunny spell is listed with its highest reading, and is shaded in the close-up" {
  tab = open_cleared()
  tab.click("Calm, sunny spells")
  tab.click("Highest reading")
  tab.click("Highest reading")
  open_row(tab, 0)
  suspect = plain_hours().filter(hour => hour.is_calm() and hour.entry.sunlight >= 400)
  hottest = suspect.max_by(hour => hour.entry.temperature) else panic("no hour is suspect")
  peak = number_in(tab.texts(css(".logbook td:nth-child(3)"))[0])
  expect peak.is_near(0.1 * F64(hottest.entry.temperature), 0.001)

  var shaded = 0.0
  for i in 1..=tab.count(css("rect.suspect")) {
    shaded += number_in(tab.attribute(css("rect:nth-child({i} of .suspect)"), "width") else "")
  }

  nearby = suspect.count(hour => (hour.entry.hour / 24 - hottest.entry.hour / 24).abs() <= 1)
  expect (72.0 * shaded / 524.0).is_near(F64(nearby), 0.1)
}

// The line over the chart while the pointer is on an hour of the middle day of three.
fn note_at(tab: BrowserTab, clock: Int) -> Text {
  tab.point_at(css(".close-up > svg"), 524.0 * (F64(24 + clock) + 0.5) / 72.0, 100.0)
  note(tab)
}

fn days_around(hours: [PlainHour], day: Int) -> List<PlainHour> {
  hours.filter(hour => (hour.entry.hour / 24 - day).abs() <= 1)
}

test "a calm hour has no arrow and no direction, and only the sunny ones are said to read high" {
  (tab, hours) = (open_cleared(), plain_hours())
  still =
    hours.first_where(hour => hour.is_calm_and_sunny()) else panic("no hour is calm and sunny")
  day = still.entry.hour / 24
  click_day(tab, 2024, day)
  that_day = hours.filter(hour => hour.date == still.date)
  sunny = that_day.count(hour => hour.is_calm_and_sunny())
  expect sunny < that_day.count(hour => hour.is_calm())
  expect note(tab).contains("The thermometer probably read high for {sunny} hour")

  // Every other hour has a mark.
  marked = days_around(hours, day).filter(hour => hour.clock % 2 == 0)
  expect tab.count(css("circle.arrow")) == marked.count(hour => hour.is_calm())
  expect tab.count(css("path.arrow")) == marked.count(hour => not hour.is_calm())

  (garden, airfield) = (tenths(still.entry.temperature), tenths(still.airfield.temperature))
  expect note_at(tab, still.clock).ends_with(":00: calm, {garden} °C (airfield {airfield}), 0.0 mm")
}

test "rain from an outage isn't drawn or read out as one hour's" {
  (tab, hours) = (open_cleared(), plain_hours())
  back = hours.first_where(hour => hour.follows_outage and hour.tips > 0 and hour.clock > 0)
    else panic("no outage had rain")
  click_day(tab, back.date.year, back.date.day_of_year() - 1)
  shown = days_around(hours, back.entry.hour / 24)
  expect tab.count(css(".bar")) == shown.count(hour => hour.tips > 0 and not hour.follows_outage)
  expect note_at(tab, back.clock).ends_with(", {millimetres(back.tips)} since the outage began")
  expect note_at(tab, back.clock - 1).ends_with(":00: an outage")
}

test "the keys read out an hour, beginning with the first of what was opened" {
  tab = open_cleared()
  click_day(tab, 2024, 70)
  tab.focus("The day after")
  tab.press("tab")
  tab.press("right")
  expect note(tab).starts_with("11 Mar, 00:00: ")
}

test "the keys and a finger read out every hour just as the pointer does" {
  set_time_limit(120s)
  (tab, chart) = (open_cleared(), css(".close-up > svg"))

  // An outage begins in these three days.
  click_day(tab, 2024, 24)
  account = note(tab)
  pointed = List.filled_by(72, hour => note_at(tab, hour - 24))
  expect pointed.any(line => line.ends_with("an outage"))
  tab.hover(css("h1"))

  // The keys stop at each end.
  tab.focus(chart)
  for _ in 0..30 { tab.press("left") }
  for line in pointed + [pointed[71]] {
    expect note(tab) == line
    tab.press("right")
  }

  tab.press("escape")
  expect note(tab) == account
  tab.finger_down(chart, 524.0 * 10.5 / 72.0, 100.0)
  tab.finger_up()
  expect note(tab) == pointed[10]
  tab.focus("The day after")
  expect note(tab) == account
}

test "a storm that fell in an outage has its amount in the rain plot, and no bar" {
  tab = open_tab("/?record=1&wind=all&season=2-2")
  tab.click("25 Jan 2024, 06:00")
  expect title(tab) == "The storm of 25 Jan 2024"
  expect tab.texts(css(".recovered")) == ["9.4 mm"] and tab.count(css(".bar")) == 0
  tab.click("Outages and resets")
  expect tab.texts(css(".logbook tr", showing: "25 Jan 2024, 06:00"))[0].contains("61 h")
}

test "a day that ends in a wet outage isn't passed off as dry" {
  tab = open_cleared()
  click_day(tab, 2024, 24)
  tab.hover(css("h1"))
  expect note(tab)
    == "No rain was recorded. The station then went out, so any later rain isn’t counted here."
}

// An attribute of each element of the chart that has a class, as a number of hours out of 72.
fn in_hours(tab: BrowserTab, class: Str, attribute: Str) -> List<F64> {
  List.filled_by(tab.count(css(".close-up svg .{class}")), i => {
    element = css(".close-up svg :nth-child({i + 1} of .{class})")
    72.0 * number_in(tab.attribute(element, attribute) else "") / 524.0
  })
}

// The hours of the record that a class of rectangles covers, in a chart that begins at `first`.
fn covered_hours(tab: BrowserTab, class: Str, first: Int) -> List<Int> {
  widths = in_hours(tab, class, "width")
  var hours = List<Int>()
  for i, x in in_hours(tab, class, "x") {
    for offset in 0..widths[i].round().to_int_clamped() {
      hours.push(first + x.round().to_int_clamped() + offset)
    }
  }

  hours
}

test "at both ends of every outage, the rain plot greys what's unknown and gives what came back" {
  set_time_limit(120s)
  record = each(1, 2)
  (tab, hours) = (open_tab("/?record={record}"), plain_hours(seed: record))
  (ends, unknown) = (hours.filter(hour => hour.follows_outage), model.hours_of_unknown_rain(hours))
  expect ends.any(end => end.tips > 0) and ends.any(end => end.tips == 0)
  for day in Set.of(ends.flat_map(end => [end.since / 24, end.entry.hour / 24])) {
    date = model.date_of(24 * day)
    click_day(tab, date.year, date.day_of_year() - 1)
    first = 24 * (day - 1).clamp(0, 1093)
    greyed = covered_hours(tab, "outage", first) + covered_hours(tab, "unknown-rain", first)
    expect greyed.sorted() == unknown.filter(hour => first <= hour < first + 72)
    expect covered_hours(tab, "bar", first).all(hour => not unknown.has(hour))

    wet = ends.filter(end => end.tips > 0 and end.since < first + 72 and first <= end.entry.hour)
    expect tab.texts(css(".recovered")) == wet.map(end => millimetres(end.tips))
    for i, x in in_hours(tab, "recovered", "x") {
      expect F64(max(wet[i].since - first, 0)) < x < F64(min(wet[i].entry.hour + 1 - first, 72))
    }
  }
}

test "a log's first hour has unknown rain, and the hours outside it are neither dry nor outages" {
  tab = open_log(new_year_log)
  expect tab.texts(css(".outside")) == ["no log", "no log"] and tab.count(css("rect.outage")) == 2
  expect tab.count(css(".unknown-rain[x='229.25']")) == 1
  expect (tab.attribute(css(".garden"), "d") else "").words().list().count(word => word == "h0")
    == 1

  tab.focus(css(".close-up > svg"))
  for _ in 0..3 { tab.press("left") }
  expect note(tab) == "31 Dec, 20:00: outside the log"
  tab.press("right")
  expect note(tab) == "31 Dec, 21:00: 10 km/h from the N, 1.0 °C, rain unknown"
  for _ in 0..16 { tab.press("right") }
  expect note(tab) == "1 Jan, 13:00: 3 km/h from the E, 5.0 °C, 0.2 mm"
  tab.press("right")
  expect note(tab) == "1 Jan, 14:00: outside the log"
}

test "no click or step opens a day outside a log" {
  tab = open_log(new_year_log)
  click_day(tab, 2019, 100)
  tab.press("left")
  expect title(tab) == "The day of 31 Dec 2019" and tab.is_disabled("The day before")
  tab.hover(css("h1"))
  expect note(tab)
    == "The bucket recorded 7 tips, or 1.4 mm. The rain of the log’s first hour is unknown. "
      + "The log covers only 3 hours of this day."

  tab.click("The day after")
  expect title(tab) == "The day of 1 Jan 2020" and tab.is_disabled("The day after")
  expect note(tab).contains("covers only 14 hours") and not note(tab).contains("went out")
  click_day(tab, 2020, 100)
  expect title(tab) == "The day of 1 Jan 2020"
  tab.press("right")
  expect title(tab) == "The day of 1 Jan 2020"
}

test "a log of one line opens on its day, at either end of the calendar, and isn't called dry" {
  (time, date) = each(("2000-01-01 00:00", "1 Jan 2000"), ("2099-12-31 23:00", "31 Dec 2099"))
  tab = open_log("{header}\n{time},,0,0,0,9")
  expect title(tab) == "The day of {date}"
  expect tab.is_disabled("The day before") and tab.is_disabled("The day after")
  expect note(tab)
    == "The rain of the log’s first hour is unknown. The log covers only 1 hour of this day."
  tab.click("Rainfall")
  expect figures(tab)[..3] == ["1", "–", "–"] and tab.texts(css(".hub-value")) == ["–", "–", "–"]
}

test "on a phone, the close-up has room for months of outage and a counter of seven digits" {
  tab = open_log("{header}\n2020-01-01 05:00,,0,0,0,9990000\n2020-05-01 01:00,,0,0,0,9991234")
  tab.resize(360, 740)
  expect tab.count(css("line.grid")) == 7 and tab.texts(css(".recovered")) == ["246.8 mm"]
  (panel, label) =
    (tab.bounding_box(css(".close-up")), tab.bounding_box(css(".axis", text: "9991234")))
  expect label.x + label.width < panel.x + panel.width
  expect not tab.overflows_horizontally(css("html, .logbook :has(> table)"))
}

// Each mark in the Wind row of a chart of this many hours, as its hour and its bearing or "calm".
fn wind_marks(tab: BrowserTab, hours: Int) -> List<(Int, Text)> {
  List.filled_by(tab.count(css(".arrow")), i => {
    mark = css(".close-up svg :nth-child({i + 1} of .arrow)")
    (x, wind) = if (tab.attribute(mark, "transform") else "").words().list() is [x, _, turn, _] {
      (number_in(x), number_in(turn).to_fixed(0))
    } else {
      (number_in(tab.attribute(mark, "cx") else ""), Text("calm"))
    }

    ((F64(hours) * x / 524.0).floor().to_int_clamped(), wind)
  })
}

test "lines two hours apart each have an arrow, whether their hours are odd or even" {
  first = each(0, 1)
  tab = open_log(log_of(List.filled_by(60, i => line_at(first + 2 * i, "90,10,15,0,0"))))
  expect wind_marks(tab, 72) == List.filled_by(36, i => (first + 2 * i, Text("90")))
}

test "a line each day at 09:00 has its arrow, or its ring for a calm" {
  tab = open_log("""
    {header}
    2023-06-01 09:00,90,10,15,0,0
    2023-06-02 09:00,,0,15,0,0
    2023-06-03 09:00,270,10,15,0,0
    """)
  expect wind_marks(tab, 72) == [(9, "90"), (33, "calm"), (57, "270")]
}

test "in a longer close-up, only a line that would crowd the mark before it is skipped" {
  // The rain makes one storm of four days, in which a mark needs three hours.
  hours = [1, 2, 3, 4, 8, 10, 11, 50, 95]
  tab = open_log(log_of(hours.map(hour => line_at(hour, "{hour},10,15,0,{hour}"))))
  expect wind_marks(tab, 96) == [1, 4, 8, 11, 50, 95].map(hour => (hour, "{hour}"))
}
