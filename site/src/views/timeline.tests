import test_tabs { BrowserTab, css, open_tab }
import ../testing/logs { new_year_log }
import ../testing/model { plain_hours }
import ../testing/steps { open_log }

with test_tabs

// Each strip's year, and the number of its first day.
const invented_years = [(2024, 0), (2025, 366), (2026, 731)]

// The hours of the record that one layer of the strips fills.
fn filled_hours(tab: BrowserTab, layer: Str, years: [(Int, Int)] = invented_years) -> List<Int> {
  var hours = List<Int>()
  for (year, first_day) in years {
    path = tab.attribute(css("[aria-label='The hours of {year}'] .{layer}"), "d") else ""
    for cell in path.replace("h1v", " ").replace("h-1z", "").split('M') {
      [day, hour, length] = cell.words().filter_map(word => word.to_int()) else continue
      for offset in 0..length { hours.push((first_day + day) * 24 + hour + offset) }
    }
  }

  hours
}

test "the strips show the rain, the doubtful hours, the outages and the selection" {
  (tab, hours) = (open_tab("/?wind=32-4&season=33-2"), plain_hours())
  wet = filled_hours(tab, "rain-1") + filled_hours(tab, "rain-2") + filled_hours(tab, "rain-3")
  expect wet.sorted()
    == hours.filter(hour => hour.tips > 0 and not hour.follows_outage).map(hour => hour.entry.hour)

  heavy = hours.filter(hour => hour.tips >= 10 and not hour.follows_outage)
  expect filled_hours(tab, "rain-3") == heavy.map(hour => hour.entry.hour)

  suspect = hours.filter(hour => hour.is_calm() and hour.entry.sunlight >= 400)
  expect filled_hours(tab, "suspect") == suspect.map(hour => hour.entry.hour)

  left_out = hours.filter(hour => not (hour.is_from(315, 45) and hour.date.month is 12 | 1))
  expect filled_hours(tab, "veil") == left_out.map(hour => hour.entry.hour)

  known = hours.filter(hour => not hour.follows_outage).map(hour => Int(hour.entry.hour))
  expect (known + filled_hours(tab, "outage")).sorted() == List.filled_by(26_304, hour => Int(hour))
}

test "each reset is marked over its day" {
  (tab, hours) = (open_tab("/"), plain_hours())
  var days = List<Int>()
  for i in 1..hours.size {
    if hours[i].date.year == 2025 and hours[i].entry.counter < hours[i - 1].entry.counter {
      days.push(hours[i].date.day_of_year() - 1)
    }
  }

  marks = "[aria-label='The hours of 2025'] .reset"
  expect days.size > 0 and tab.count(css(marks)) == days.size
  for day in days { expect tab.count(css("{marks}[d^='M{day} ']")) == 1 }
}

test "the strips fade whatever fails a choice of calm or an arc across midnight" {
  tab = open_tab("/?wind=calm&hours=22-3")
  left_out = plain_hours().filter(hour => not hour.is_calm() or 4 <= hour.clock < 22)
  expect filled_hours(tab, "veil") == left_out.map(hour => hour.entry.hour)
}

test "the hour that ends an outage is painted with it" {
  // 25 January 2024 at 06:00, and 27 January at 19:00.
  (first, last) = (24 * 24 + 6, 26 * 24 + 19)
  painted = filled_hours(open_tab("/?record=1"), "outage").filter(hour => hour < 31 * 24)
  expect painted == List.filled_by(last - first + 1, i => first + i)
}

test "in any record, an hour is painted as an outage just when its rain is unknown" {
  set_time_limit(120s)
  record = each(1, 2, 14, 18, 9999)
  painted = filled_hours(open_tab("/?record={record}"), "outage")
  expect painted == model.hours_of_unknown_rain(plain_hours(seed: record))
}

test "an hour is marked as selected and dry only if it's known to be both" {
  tab = open_tab("/?wind=all&hours=19-19")
  evenings = plain_hours().filter(hour => hour.clock == 19)
  expect evenings.any(hour => hour.follows_outage)
  expect filled_hours(tab, "selected-dry")
    == evenings
      .filter(hour => hour.tips == 0 and not hour.follows_outage)
      .map(hour => hour.entry.hour)

  tab.click("Clear all")
  expect tab.count(css(".selected-dry")) == 0
}

// Counted from midnight at New Year.
fn new_year_hours(tab: BrowserTab, layer: Str) -> List<Int> {
  filled_hours(tab, layer, years: [(2019, -365), (2020, 0)])
}

test "a log's years are blank outside its hours, and its first hour is dry only on a counter of 0" {
  is_zero = each(false, true)
  tab = open_log(if is_zero { new_year_log.replace("5000", "0") } else { new_year_log })
  tab.press_in("The season dial", "right")
  expect tab.texts(css(".year > span")) == ["2019", "2020"] and tab.is_visible("Outside the log")
  expect new_year_hours(tab, "ground") == List.filled_by(17, i => i - 3)
  expect new_year_hours(tab, "veil").is_empty()

  outages = List.filled_by(11, i => i + 1)
  expect new_year_hours(tab, "outage") == if is_zero { outages } else { [-3] + outages }
  expect new_year_hours(tab, "selected-dry") == [-3].filter(_ => is_zero) + [12]
}
