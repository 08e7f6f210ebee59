import test_tabs { BrowserTab, css, open_tab }
import ../testing/model {
  PlainHour, date_and_time, tenths, millimetres, plain_hours, plain_storms, timed_tips,
}
import ../testing/screen { all_rows, page_shown }
import ../testing/steps { open_cleared, sweep }

with test_tabs

fn cells(tab: BrowserTab, column_number: Int) -> List<Text> {
  tab.texts(css(".logbook tbody td:nth-child({column_number})"))
}

fn all_tips(hours: [PlainHour]) -> Int { hours.sum(hour => hour.tips) }

test "the storms hold every tip that the bucket recorded" {
  (tab, hours) = (open_tab(each("/?wind=all", "/?wind=all&hours=5-4&season=0-35")), plain_hours())
  tips = all_tips(hours)
  expect tab.texts(css(".logbook .note"))[0].starts_with(
    "{plain_storms(hours).size} storms in or partly in the selection, "
      + "with {tips.with_commas()} tips of the bucket or {millimetres(tips)} in all."
  )
}

test "the largest easterly storms are listed with their whole totals and their easterly parts" {
  tab = open_tab("/")
  storms = plain_storms(plain_hours())
    .map(storm => (all_tips(storm), timed_tips(storm.filter(hour => hour.is_from(45, 135)))))
    .filter(((_, easterly)) => easterly > 0)
    .sorted_by(((tips, _)) => -tips)
  expect tab.texts(css(".logbook .note"))[0].starts_with("{storms.size} storms")
  expect tab.texts(css(".logbook .total")) == storms[..8].map(((tips, _)) => millimetres(tips))
  expect cells(tab, 4) == storms[..8].map(((_, easterly)) => millimetres(easterly))
}

test "a narrower selection never leaves the table on a page that's gone" {
  tab = open_cleared()
  for _ in 0..12 { tab.click("Next page") }
  tab.press_in("The season dial", "right")
  expect cells(tab, 1).size > 0
}

test "the worst calm, sunny spell comes first, and an arc on the rose explains why there are none" {
  tab = open_tab("/")
  tab.click("Calm, sunny spells")
  expect tab.is_visible("Calm hours have no direction, so clear the wind rose to see them.")
  tab.click("Clear the wind rose")
  worst = plain_hours()
      .filter(hour => hour.is_calm() and hour.entry.sunlight >= 400)
      .map(hour => hour.entry.temperature - hour.airfield.temperature)
      .max()
    else 0
  expect cells(tab, 4)[0] == "{worst / 10}.{worst % 10} °C"
}

test "the faults are listed in order, with the rain that came back after each" {
  (tab, hours) = (open_tab("/"), plain_hours())
  tab.click("Outages and resets")
  var expected = List<Text>()
  for i in 1..hours.size {
    if hours[i].follows_outage or hours[i].entry.counter < hours[i - 1].entry.counter {
      expected.push(millimetres(hours[i].tips))
    }
  }

  expect cells(tab, 4) == expected[..8]
}

test "a storm's row says when it began, how long it lasted and where its rain came from" {
  tab = open_cleared()
  largest = plain_storms(plain_hours()).sorted_by(storm => -all_tips(storm))[..3]
  for row, storm in largest {
    (first, last) = (storm[0], storm[storm.size - 1])
    expect cells(tab, 1)[row].starts_with("{first.date.day} ")
    expect cells(tab, 1)[row].ends_with("{first.date.year}, {first.clock.zero_pad(2)}:00")
    expect cells(tab, 2)[row] == "{last.entry.hour - first.entry.hour + 1} h"
  }

  // The wind swung from the south-west to the east in the first, and kept to the east in the
  // second.
  expect cells(tab, 5)[..2] == ["SSE", "E"]
}

test "a storm's From is where all of its rain came from, however little of it is selected" {
  tab = open_tab("/?wind=20-27&hours=18-5")
  storms = plain_storms(plain_hours())
    .filter(storm => {
      timed_tips(storm.filter(hour => hour.is_from(195, 275) and not (6 <= hour.clock < 18))) > 0
    })
    .sorted_by(storm => -all_tips(storm))
  expect cells(tab, 5) == storms[..8].map(storm => {
    model.compass_point((model.average_direction(storm, :rainfall) else return "unclear").round())
  })
}

// The vane saw 1.8 mm of this storm, from the north-west. The rest was unseen, and mostly
// southerly.
test "a storm that fell mostly in an outage isn't given the wind of its last few tips" {
  tab = open_tab("/?record=14&wind=all&season=11-12")
  row = cells(tab, 1).find_where(began => began.starts_with("2 May 2025"))
    else panic("the storm isn't listed")
  expect (cells(tab, 3)[row], cells(tab, 5)[row]) == ("outage 36.4 mm", "unclear")
}

// The row of a storm that has these wet readings, without its From.
fn storm_row(storm: [PlainHour], hours: [PlainHour], selected_tips: Int) -> Text {
  (first, last) = (storm[0].entry.hour, storm[storm.size - 1].entry.hour)
  during = hours.filter(hour => first <= hour.entry.hour <= last)
  outage = if during.any(hour => hour.follows_outage) { "outage " } else { "" }
  reset = if during.any(hour => hour.was_reset) { "reset " } else { "" }
  "{date_and_time(storm[0].since)} | {last - storm[0].since + 1} h | "
    + "{outage}{reset}{millimetres(all_tips(storm))} | {millimetres(selected_tips)}"
}

fn without_from(rows: [Text]) -> List<Text> { rows.map(row => Text(row.cut_last('|').0.trim())) }

test "every storm of a record is listed once, with its hours, its faults and its exact total" {
  set_time_limit(120s)
  (tab, hours) = (open_tab("/?record=2&wind=all"), plain_hours(seed: 2))
  expected = plain_storms(hours).map(storm => storm_row(storm, hours, all_tips(storm)))
  expect expected.any(row => row.contains("outage")) and expected.any(row => row.contains("reset"))
  expect without_from(all_rows(tab)).sorted() == expected.sorted()
}

test "arcs across north, midnight and New Year list just the storms that rained in all three" {
  (tab, hours) = (open_tab("/?wind=27-9&hours=22-1&season=33-2"), plain_hours())
  var expected = List<Text>(), tips = 0
  for storm in plain_storms(hours) {
    selected = timed_tips(storm.filter(hour => {
      hour.is_from(265, 95) and hour.clock is 22 | 23 | 0 | 1 and hour.date.month is 12 | 1
    }))

    if selected > 0 {
      expected.push(storm_row(storm, hours, selected))
      tips += all_tips(storm)
    }
  }

  expect tab.texts(css(".logbook .note"))[0].starts_with(
    "{expected.size} storms in or partly in the selection, "
      + "with {tips.with_commas()} tips of the bucket or {millimetres(tips)} in all."
  )
  expect without_from(all_rows(tab)).sorted() == expected.sorted()
}

test "the calm, sunny spells are just those of the selected hours and season" {
  tab = open_tab("/?wind=calm&hours=11-14&season=15-17")
  tab.click("Calm, sunny spells")
  var spells = List<List<PlainHour>>(), last = -2
  for hour in plain_hours() {
    if hour.is_calm_and_sunny() and 11 <= hour.clock <= 14 and hour.date.month == 6 {
      if hour.entry.hour != last + 1 { spells.push([]) }
      spells[spells.size - 1].push(hour)
      last = hour.entry.hour
    }
  }

  expected = spells.map(spell => {
    peak = spell.map(hour => hour.entry.temperature).max() else 0
    excess = spell.map(hour => hour.entry.temperature - hour.airfield.temperature).max() else 0
    "{date_and_time(spell[0].entry.hour)} | {spell.size} h | {tenths(peak)} °C | {tenths(excess)} °C"
  })

  expect spells.any(spell => spell.size > 1)
  expect all_rows(tab).sorted() == expected.sorted()
}

test "every fault is listed, with when it began and how long it lasted" {
  tab = open_tab("/")
  tab.click("Outages and resets")
  expected = plain_hours().filter(hour => hour.follows_outage or hour.was_reset).map(hour => {
    lasted = "{hour.entry.hour - hour.since} h"
    fault = match (hour.follows_outage, hour.was_reset) {
      (true, true) => "Outage and reset | {lasted}"
      (true, false) => "Outage | {lasted}"
      else => "Counter reset | –"
    }

    "{date_and_time(hour.since)} | {fault} | {millimetres(hour.tips)}"
  })

  expect all_rows(tab) == expected
}

test "a storm that fell in an outage is listed under an arc that has all of the outage" {
  set_time_limit(120s)
  (tab, hours) = (open_tab("/?wind=all&season=33-5"), plain_hours())
  var expected = List<Text>(), unseen = 0
  for storm in plain_storms(hours) {
    selected = all_tips(storm.filter(hour => {
      hour.date.month is 12 | 1 | 2 and model.date_of(hour.since).month is 12 | 1 | 2
    }))

    if selected > 0 { expected.push(storm_row(storm, hours, selected)) }
    if selected > 0 and timed_tips(storm) == 0 { unseen += 1 }
  }

  expect unseen > 0
  expect tab.texts(css(".logbook .note"))[0].starts_with("{expected.size} storms")
  expect without_from(all_rows(tab)).sorted() == expected.sorted()
}

test "clearing the season brings the largest storms back into view" {
  tab = open_tab("/?record=1&wind=all&season=0-8")
  tab.click("Page 2")
  expect page_shown(tab) == "2"
  tab.click("Clear the season dial")
  expect (page_shown(tab), cells(tab, 1)[0], cells(tab, 3)[0])
    == ("1", "10 Mar 2024, 10:00", "41.8 mm")
}

test "a table returns to its first page just when its rows are new, and keeps its sorting" {
  set_time_limit(120s)
  book = each("Storms", "Calm, sunny spells", "Outages and resets")
  tab = open_cleared()
  tab.click(book)
  tab.click("Lasted")
  sorted_by = css(".logbook th[aria-sort=ascending]")
  expect tab.texts(sorted_by) == ["Lasted"]

  tab.click("Page 2")
  rows = cells(tab, 1)
  tab.click(rows[3])
  tab.click("Shelter")
  expect page_shown(tab) == "2" and cells(tab, 1) == rows

  // The faults are the whole record's, whatever is selected.
  after_selecting = if book == "Outages and resets" { "2" } else { "1" }
  sweep(tab, "season", [95.0, 265.0])
  expect page_shown(tab) == after_selecting
  tab.click("Page 2")
  tab.back()
  expect page_shown(tab) == after_selecting

  tab.click("Page 2")
  tab.click("Invent another record")
  expect page_shown(tab) == "1" and tab.texts(sorted_by) == ["Lasted"]
}

test "a table loses its sorting and its page when another is looked at" {
  tab = open_tab("/?record=1&wind=all")
  tab.click("Began")
  tab.click("Page 2")
  tab.click("Page 3")
  expect page_shown(tab) == "3" and tab.texts(css(".logbook th[aria-sort=ascending]")) == ["Began"]

  tab.click("Outages and resets")
  expect page_shown(tab) == "1"
  tab.click("Storms")
  expect tab.texts(css(".logbook th[aria-sort=descending]")) == ["Rain"]
  expect (page_shown(tab), cells(tab, 1)[0], cells(tab, 3)[0])
    == ("1", "10 Mar 2024, 10:00", "41.8 mm")
}

test "a storm has a badge for a reset in an hour that had no rain" {
  tab = open_tab("/?record=18&wind=all&season=29-29")
  resets = plain_hours(seed: 18).filter(hour => hour.was_reset and hour.tips == 0)
  expect resets.any(hour => date_and_time(hour.entry.hour) == "28 Oct 2025, 16:00")
  row = cells(tab, 1).find("27 Oct 2025, 18:00") else panic("the storm isn't listed")
  expect cells(tab, 3)[row] == "reset 32.6 mm"
}

test "at 360 px, every storm's From is whole, with no scrolling sideways" {
  set_time_limit(120s)
  tab = open_tab("/?record=1&wind=all&hours=22-3&season=32-5")
  tab.resize(360, 740)
  loop {
    room = tab.bounding_box(css(".logbook [role=tabpanel]"))
    for cell in tab.bounding_boxes(css(".logbook :is(th, td):nth-child(5)")) {
      expect cell.x + cell.width <= room.x + room.width + 0.5
    }

    expect not tab.overflows_horizontally(
      css("html, .logbook :has(> table), .logbook td:last-child")
    )
    if tab.is_disabled("Next page") { break }
    tab.click("Next page")
  }
}
