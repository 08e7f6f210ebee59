// What the page shows once a good log has been opened.
import test_tabs { css, open_tab }
import ../testing/logs {
  awkward_new_year_log, header, new_year_figures, new_year_heading, new_year_log, regular_log,
  two_hour_log,
}
import ../testing/screen { all_rows, figure_notes, figures, has_storms, heading, page_shown }
import ../testing/steps { choose_file, open_cleared, open_log, save_log }

with test_tabs

test "a log has its own heading, figures, storms and faults, however its file is laid out" {
  tab = open_log(if each(false, true) { awkward_new_year_log() } else { new_year_log })
  expect heading(tab) == new_year_heading and figures(tab) == new_year_figures
  expect figure_notes(tab)[2] == "of 2.6 mm in all, counting 0.4 mm in outages"
  expect all_rows(tab) == [
    "31 Dec 2019, 22:00 | 6 h | outage reset 2.4 mm | 2.4 mm | N",
    "1 Jan 2020, 13:00 | 1 h | 0.2 mm | 0.2 mm | E",
  ]

  tab.click("Outages and resets")
  expect all_rows(tab) == [
    "1 Jan 2020, 00:00 | Counter reset | – | 0.6 mm",
    "1 Jan 2020, 01:00 | Outage | 2 h | 0.4 mm",
    "1 Jan 2020, 04:00 | Outage | 7 h | 0.0 mm",
  ]
}

test "a dropped log keeps the tab and the arcs, and has no house and no oak" {
  tab = open_tab("/?record=3&show=rainfall&wind=35-1&hours=22-0&season=35-0")
  expect tab.count(css(".house, .oak")) == 2 and tab.is_visible("Is it the oak’s leaves?")
  tab.add_file("garden.csv", "text/csv", new_year_log)
  tab.drop_files(css(".timeline"), ["garden.csv"])
  expect tab.address() == "/?record=own&show=rainfall&wind=35-1&hours=22-0&season=35-0"
  expect heading(tab) == new_year_heading
  expect tab.count(css(".house, .oak")) == 0 and not tab.is_visible("Is it the oak’s leaves?")
}

test "a column that's ignored needn't be in UTF-8" {
  tab = open_cleared()
  choose_file(tab, concat(["{header},", [0xb0], "F\n2020-01-01 00:00,,0,0,0,0,32"]))
  expect figures(tab)[0] == "1"
}

test "the first hour counts in the chance of rain only if its counter is 0" {
  (start, chance) = each((7, "10%"), (0, "9%"))
  tab = open_log(regular_log(11, hour => "90,9,15,0,{start + hour / 10}"))
  expect figures(tab)[..3] == ["11", chance, "0.2 mm"]
  expect tab.texts(css(".dial-hour .hub-value")) == [chance]
  tab.click("Outages and resets")
  expect tab.is_visible("The logger never failed.")
}

test "the legends speak of unknown rain only if the first hour's is unknown" {
  (first_counter, grey) = each((7, "Outage, or rain unknown"), (0, "Outage"))
  tab = open_log(two_hour_log(first_counter), name: "a.csv")
  expect tab.texts(css(".timeline .legend li:has(.outage)")) == [grey]
  expect tab.texts(css(".close-up .legend li:has(.outage)")) == [grey]
}

test "of two logs that are dropped together, the first is opened, and is saved under its name" {
  tab = open_cleared()
  tab.add_file("a.csv", "text/csv", two_hour_log(7))
  tab.add_file("b.csv", "text/csv", two_hour_log(0))
  tab.drop_files(css(".timeline"), ["a.csv", "b.csv"])
  expect heading(tab) == "Hourly readings from a.csv, 1 Jun 2023 to 1 Jun 2023"
  expect save_log(tab).ends_with(",10\n") and tab.downloads().map(file => file.name) == ["a.csv"]
}

test "a year cut from a record counts from its first line, and the next log is a new record" {
  set_time_limit(120s)
  tab = open_cleared()
  text = save_log(tab)
  lines = text.lines().filter(line => line.starts_with("time") or line.starts_with("2025"))
  expect lines[1].split(',').list()[5] == "720"
  choose_file(tab, lines.join("\n"), name: "2025.csv")
  expect figures(tab) == ["8,520", "9%", "802.2 mm", "12.4 km/h", "11.3 °C", "87"]
  expect has_storms(tab, "114", "828.4")
    and tab.texts(css(".verdict strong")) == ["The hunch holds."]
  expect tab.texts(css(".verdict .note"))[0].starts_with(
    "It rains in 25% of the hours with an east wind (27 storms), and in 8% with any other (100 storms)."
  )

  tab.click("Page 2")
  choose_file(tab, lines.join("\n"), name: "2025.csv")
  expect page_shown(tab) == "1"

  tab.click("Page 2")
  tab.click(tab.texts(css(".row-link"))[0])
  choose_file(tab, new_year_log, name: "2025.csv")
  expect tab.texts(css(".close-up h2")) == ["The storm of 31 Dec 2019"]
}

test "a log stands up to random use" {
  set_time_limit(120s)
  open_log(new_year_log).run_random_steps(40)
}
