// Logs that have several lines an hour.
import test_tabs { BrowserTab, css }
import ../testing/logs { frequent_log, header, new_year_log }
import ../testing/screen { all_rows, figure_notes, figures, findings, has_storms, heading }
import ../testing/steps { choose_file, open_cleared, open_log, save_log }

with test_tabs

test "with several lines an hour, each hour's last line stands for it" {
  tab = open_log(frequent_log)
  expect figures(tab) == ["5", "–", "1.4 mm", "7.6 km/h", "15.1 °C", "1"]
  expect figure_notes(tab)[2] == "of 1.8 mm in all, counting 0.4 mm in outages"
  expect tab.texts(css(".verdict strong, .verdict .note"))
    == ["Too few hours to tell.", "The record has too little wind or rain to judge."]
  expect all_rows(tab) == ["1 Jun 2023, 10:00 | 5 h | outage 1.8 mm | 1.8 mm | E"]
  tab.click("Outages and resets")
  expect all_rows(tab) == ["1 Jun 2023, 12:00 | Outage | 2 h | 0.4 mm"]
  tab.click("Calm, sunny spells")
  expect all_rows(tab) == ["1 Jun 2023, 15:00 | 1 h | 19.0 °C"]
}

test "a thinned log survives a reload, and is saved in whole hours" {
  tab = open_log(frequent_log)
  tab.visit("/?record=own&wind=all&hours=10-10")
  for _ in 0..2 {
    expect figures(tab) == ["1", "–", "1.2 mm", "16.0 km/h", "12.0 °C", "0"]
    expect tab.has_text(css(".verdict .note"), "Try a wider arc")
    tab.reload()
  }

  expect save_log(tab) == """
    time,direction,speed,temperature,sunlight,counter
    2023-06-01 09:00,210,7,14.5,350,40
    2023-06-01 10:00,90,16,12.0,50,46
    2023-06-01 11:00,100,8,13.5,200,47
    2023-06-01 14:00,260,5,16.5,550,49
    2023-06-01 15:00,,2,19.0,700,49

    """
}

// The figures, the storms, the faults and the saved file.
fn logbook_and_file(tab: BrowserTab) -> List<Text> {
  tab.click("Storms")
  storms = all_rows(tab)
  tab.click("Outages and resets")
  figures(tab) + storms + all_rows(tab) + [save_log(tab)]
}

test "a line at half past reads just as one on the hour does" {
  tab = open_log(new_year_log)
  on_the_hour = logbook_and_file(tab)
  choose_file(tab, new_year_log.replace("03:00", "03:30"), name: "half-past.csv")
  expect heading(tab).contains("half-past.csv") and logbook_and_file(tab) == on_the_hour
}

test "record 1 is the same with a misleading line before each of its own" {
  set_time_limit(120s)
  tab = open_cleared()
  (invented, text) = (findings(tab), save_log(tab))
  var doubled = "{text.lines()[0]}\n"
  for line in text.lines()[1..] {
    (hour, counter) = (line[..13], line.split(',').list()[5])
    doubled.add("{hour}:20,,0,0,2000,{counter},0,0\n{hour}:50{line[16..]}\n")
  }

  choose_file(tab, doubled)
  expect heading(tab) == "Hourly readings from garden.csv, 1 Jan 2024 to 31 Dec 2026"
  expect findings(tab) == invented and has_storms(tab, "345", "2,552.8")
  expect figures(tab)[5] == "468" and save_log(tab) == text
}

test "rain within the first hour, or before a reset within an hour, is counted and saved" {
  tab = open_log("""
    {header}
    2023-06-01 09:40,200,6,14.0,0,40
    2023-06-01 09:50,90,7,14.5,0,42
    2023-06-01 10:10,200,8,14.0,0,42
    2023-06-01 10:50,90,9,13.0,0,43
    2023-06-01 11:10,200,10,12.0,0,48
    2023-06-01 11:20,200,11,12.0,0,0
    2023-06-01 11:50,90,14,11.5,0,2
    """)
  shown = logbook_and_file(tab)
  expect shown[..8] == [
    "3",
    "–",
    "2.0 mm",
    "10.0 km/h",
    "13.0 °C",
    "0",
    "1 Jun 2023, 09:00 | 3 h | reset 2.0 mm | 2.0 mm | E",
    "1 Jun 2023, 11:00 | Counter reset | – | 1.4 mm",
  ]

  expect shown[8].lines()[1..].map(line => Text(line[11..16])).join(" ")
    == "09:40 09:50 10:00 11:10 11:20 11:50"
  choose_file(tab, shown[8], name: "saved.csv")
  expect heading(tab).contains("saved.csv") and logbook_and_file(tab) == shown
}
