import test_tabs { BrowserTab, becomes_true, css, open_tab }
import time { Date }
import ./testing/logs {
  airfield_header, awkward_new_year_log, frequent_log, header, line_at, log_of, new_year_log,
  regular_log, spoilt_logs, with_notes,
}
import ./testing/screen {
  alerts, all_rows, captions, figure_notes, figures, findings, has_storms, heading, number_in,
  page_shown,
}
import ./testing/steps { choose_file, open_cleared, open_log, point, save_log, sweep }

with test_tabs

const new_year_heading = "Hourly readings from garden.csv, 31 Dec 2019 to 1 Jan 2020"
const new_year_figures: List<Text> = ["8", "–", "2.2 mm", "7.0 km/h", "2.3 °C", "2"]

test "a log has its own heading, figures, storms and faults, however its file is laid out" {
  tab = open_log(if each(false, true) { awkward_new_year_log() } else { new_year_log })
  expect heading(tab) == new_year_heading and figures(tab) == new_year_figures
  expect figure_notes(tab)[2] == "of 2.6 mm in all, counting 0.4 mm in outages"
  expect all_rows(tab) == [
    "31 Dec 2019, 22:00 | 6 h | outage reset 2.4 mm | 2.4 mm | N",
    "1 Jan 2020, 13:00 | 1 h | 0.2 mm | 0.2 mm | E",
  ]

  tab.click("Outages and resets")
  expect all_rows(tab) == [
    "1 Jan 2020, 00:00 | Counter reset | – | 0.6 mm",
    "1 Jan 2020, 01:00 | Outage | 2 h | 0.4 mm",
    "1 Jan 2020, 04:00 | Outage | 7 h | 0.0 mm",
  ]
}

test "a dropped log keeps the tab and the arcs, and has no house and no oak" {
  tab = open_tab("/?record=3&show=rainfall&wind=35-1&hours=22-0&season=35-0")
  expect tab.count(css(".house, .oak")) == 2 and tab.is_visible("Is it the oak’s leaves?")
  tab.add_file("garden.csv", "text/csv", new_year_log)
  tab.drop_files(css(".timeline"), ["garden.csv"])
  expect tab.address() == "/?record=own&show=rainfall&wind=35-1&hours=22-0&season=35-0"
  expect heading(tab) == new_year_heading
  expect tab.count(css(".house, .oak")) == 0 and not tab.is_visible("Is it the oak’s leaves?")
}

test "a file with a mistake is refused, and the open log stays, also after a reload" {
  set_time_limit(120s)
  tab = open_log(new_year_log)
  for (text, line, column) in spoilt_logs() {
    choose_file(tab, text, name: "spoilt.csv")
    place = if column is some(wrong) { "Line {line}, column {wrong.name}" } else { "Line {line}" }
    expect alerts(tab)[0].starts_with("spoilt.csv wasn’t opened. {place}: ")
    expect heading(tab) == new_year_heading and figures(tab) == new_year_figures
    tab.reload()
    expect heading(tab) == new_year_heading and figures(tab) == new_year_figures
  }
}

test "a refusal leaves an invented record too, and goes when it's dismissed or the file is mended" {
  tab = open_log(new_year_log.replace("5003", "-1"))
  expect tab.address() == "/?wind=all"
    and alerts(tab) == [
      "garden.csv wasn’t opened. Line 3, column counter: “-1” isn’t a whole number of tips from 0 to 9,999,999.",
    ]

  if each(false, true) { tab.click("Dismiss") } else { choose_file(tab, new_year_log) }
  expect alerts(tab).is_empty()
}

test "a stray quote is refused with its reason, and a quote within a cell is fine" {
  tab = open_log(with_notes([`"heavy`, "", "", `hail 1"`, ""]))
  expect alerts(tab)
    == ["garden.csv wasn’t opened. Line 2: a quoted cell must close on the line where it opens."]

  choose_file(tab, with_notes([`"heavy, cold"`, "", "", `hail 1"`, ""]))
  expect figures(tab)[0] == "5"
    and all_rows(tab) == ["1 Jun 2023, 01:00 | 4 h | 0.8 mm | 0.8 mm | E"]
  tab.click("Outages and resets")
  expect tab.is_visible("The logger never failed.")
}

test "a column that's ignored needn't be in UTF-8" {
  tab = open_cleared()
  choose_file(tab, concat(["{header},", [0xb0], "F\n2020-01-01 00:00,,0,0,0,0,32"]))
  expect figures(tab)[0] == "1"
}

test "the first hour counts in the chance of rain only if its counter is 0" {
  (start, chance) = each((7, "10%"), (0, "9%"))
  tab = open_log(regular_log(11, hour => "90,9,15,0,{start + hour / 10}"))
  expect figures(tab)[..3] == ["11", chance, "0.2 mm"]
  expect tab.texts(css(".dial-hour .hub-value")) == [chance]
  tab.click("Outages and resets")
  expect tab.is_visible("The logger never failed.")
}

test "record 1, saved and opened, has the same petals, figures, verdict, storms and file" {
  set_time_limit(120s)
  tab = open_cleared()
  (invented, text) = (findings(tab), save_log(tab))
  choose_file(tab, text)
  expect heading(tab) == "Hourly readings from garden.csv, 1 Jan 2024 to 31 Dec 2026"
  expect findings(tab) == invented and has_storms(tab, "345", "2,552.8")
  expect save_log(tab) == text
}

fn all_rain(tab: BrowserTab) -> F64 { number_in(figures(tab)[2]) }

test "record 25, saved and opened, lacks the three tips of its first hour" {
  set_time_limit(120s)
  tab = open_tab("/?record=25&wind=all")
  invented = all_rain(tab)
  choose_file(tab, save_log(tab))
  expect (invented - all_rain(tab)).is_near(0.6, 0.001)
}

test "a year cut from a record counts from its first line, and the next log is a new record" {
  set_time_limit(120s)
  tab = open_cleared()
  text = save_log(tab)
  lines = text.lines().filter(line => line.starts_with("time") or line.starts_with("2025"))
  expect lines[1].split(',').list()[5] == "720"
  choose_file(tab, lines.join("\n"), name: "2025.csv")
  expect figures(tab) == ["8,520", "9%", "802.2 mm", "12.4 km/h", "11.3 °C", "87"]
  expect has_storms(tab, "114", "828.4")
    and tab.texts(css(".verdict strong")) == ["The hunch holds."]
  expect tab.texts(css(".verdict .note"))[0].starts_with(
    "It rains in 25% of the hours with an east wind (27 storms), and in 8% with any other (100 storms)."
  )

  tab.click("Page 2")
  choose_file(tab, lines.join("\n"), name: "2025.csv")
  expect page_shown(tab) == "1"

  tab.click("Page 2")
  tab.click(tab.texts(css(".row-link"))[0])
  choose_file(tab, new_year_log, name: "2025.csv")
  expect tab.texts(css(".close-up h2")) == ["The storm of 31 Dec 2019"]
}

test "the page explains the form of a log" {
  tab = open_cleared()
  tab.click("What’s in a log?")
  expect tab.texts(css(".log-form dt")).join(",") == airfield_header
  expect tab.has_text(
    css(".log-form"),
    "more often than hourly. Then each hour’s last line is used",
  )
  expect tab.has_text(css(".log-form"), "A quoted cell must close on the line where it opens")
}

fn mentions_airfield(tab: BrowserTab) -> Bool {
  readout = tab.attribute(css(".close-up > svg"), "aria-valuetext") else ""
  "{tab.screen()} {readout}".lower_ascii().contains("airfield") or tab.count(css(".airfield")) > 0
}

test "with no airfield, nothing is compared with one, and its questions go" {
  tab = open_cleared()
  tab.click("Calm, sunny spells")
  expect mentions_airfield(tab)
  choose_file(tab, new_year_log)
  expect not mentions_airfield(tab) and all_rows(tab) == ["1 Jan 2020, 11:00 | 2 h | 7.5 °C"]
  expect tab.texts(css(".questions button"))
    == ["When are east winds wet?", "What brings rain on winter nights?"]

  choose_file(tab, "{airfield_header}\n2020-01-01 12:00,,1,9,500,0,2,7")
  expect all_rows(tab) == ["1 Jan 2020, 12:00 | 1 h | 9.0 °C | 2.0 °C"]
  expect tab.texts(css(".questions button"))[2..]
    == ["What blocks the wind?", "When does it read too warm?"]
}

test "Shelter and False heat say which columns they need, and their dials still select" {
  tab = open_log(new_year_log)
  tab.click(each("Shelter", "False heat"))
  tab.press_in("The hour dial", "right")
  expect figures(tab)[0] == "2" and tab.count(css(".petal, .needle, .usual, .scale")) == 0
  expect tab.texts(css(".hub-value")) == ["–", "–", "–"]
  expect captions(tab) == List.filled(3, Text("Needs airfield_speed and airfield_temperature"))
  expect tab.has_text(css(".instruments .legend"), "needs the columns airfield_speed and")
}

test "with no airfield, the highest spell is first, even after a sort by the airfield" {
  tab = open_cleared()
  tab.click("Calm, sunny spells")
  if each(false, true) { tab.click("Above the airfield") }
  lines = [(0, 20), (1, 30), (2, 9)].map(((day, peak)) => line_at(24 * day + 12, ",0,{peak},800,0"))
  choose_file(tab, log_of(lines))
  expect tab.texts(css(".logbook td:nth-child(3)")) == ["30.0 °C", "20.0 °C", "9.0 °C"]
}

const record_1 = "Three years of hourly readings from invented garden no. 1"
const no_log = "This browser has no log, so this is invented record 1."

test "a log survives a reload, can be saved, and is gone once it's forgotten" {
  (tab, address) =
    (open_log(new_year_log), "/?record=own&show=rainfall&wind=35-1&hours=22-0&season=35-0")
  tab.visit(address)
  for _ in 0..2 {
    expect figures(tab) == ["3", "–", "2.0 mm", "11.0 km/h", "−0.1 °C", "0"]
      and alerts(tab).is_empty()
    expect captions(tab)[0] == "Average direction of the rain: 0° N, from only 3 hours"
    tab.reload()
  }

  expect save_log(tab) == """
    time,direction,speed,temperature,sunlight,counter
    2019-12-31 21:00,350,10,1.0,0,5000
    2019-12-31 22:00,350,12,0.5,0,5003
    2019-12-31 23:00,0,10,-0.3,0,5007
    2020-01-01 00:00,10,11,-0.4,0,3
    2020-01-01 03:00,20,8,-1.0,0,5
    2020-01-01 11:00,,2,6.0,450,5
    2020-01-01 12:00,,0,7.5,500,5
    2020-01-01 13:00,90,3,5.0,420,6

    """

  tab.click("Forget my log")
  expect heading(tab) == record_1
    and alerts(tab).is_empty()
    and tab.stored_file(storage_key) is none
  expect not tab.is_visible("My log") and not tab.is_visible("Forget my log")
  tab.back()
  expect heading(tab) == record_1 and alerts(tab) == [no_log]
  tab.visit(address)
  expect heading(tab) == record_1 and alerts(tab) == [no_log] and tab.count(css(".house")) == 1
  tab.click("Invent another record")
  expect heading(tab).ends_with("no. 2") and alerts(tab).is_empty()
}

test "from a log, the next record is the first, and My log or Back returns" {
  tab = open_tab("/?record=7")
  choose_file(tab, new_year_log)
  tab.click("Invent another record")
  expect heading(tab) == record_1
  tab.back()
  expect heading(tab) == new_year_heading
  tab.click("Invent another record")
  tab.reload()
  tab.click("My log")
  expect heading(tab) == new_year_heading
}

test "a log that can't be kept is shown anyway, and the one that it replaced doesn't come back" {
  tab = open_log(new_year_log)
  tab.set_storage_full(true)
  choose_file(tab, new_year_log, name: "later.csv")
  tab.click("Invent another record")
  tab.click("My log")
  expect heading(tab).contains("later.csv") and figures(tab) == new_year_figures
  expect alerts(tab) == ["This browser couldn’t keep your log, so it will be gone after a reload."]
  tab.reload()
  expect heading(tab) == record_1 and alerts(tab) == [no_log]
}

test "a kept log that's been damaged isn't shown, and can be forgotten" {
  tab = open_log(new_year_log)
  tab.store_file(storage_key, each(Text("time,dir"), with_notes([`"heavy`, `hail 1"`])).bytes)
  tab.reload()
  expect alerts(tab) == ["This browser couldn’t read a kept log, so this is invented record 1."]
  tab.click("Forget my log")
  expect tab.stored_file(storage_key) is none
}

test "two tabs share one log, as each of them opens or forgets it" {
  one = open_log(new_year_log)
  other = open_tab("/?record=own")
  expect heading(other) == new_year_heading
  choose_file(other, new_year_log, name: "later.csv")
  expect becomes_true(5s, () => heading(one).contains("later.csv"))
  one.click("Forget my log")
  expect becomes_true(5s, () => heading(other) == record_1) and alerts(other) == [no_log]
}

test "ten years of hours open, survive a reload and can be swept, and one more is refused" {
  set_time_limit(240s)

  // The counter rises at each noon.
  start = Date { year: 2011, month: 1, day: 1 }
  text = regular_log(3653 * 24, hour => "90,10,12.5,0,{100 + (hour + 12) / 24}", from: start)
  tab = open_log(text)
  tab.reload()
  expect figures(tab)[0] == "87,672" and has_storms(tab, "3,653", "730.6")
  expect tab.texts(css(".year > span")) == List.filled_by(10, i => "{2011 + i}")
  sweep(tab, "season", [55.0])
  expect tab.address().ends_with("season=5-5") and figures(tab)[..3] == ["1,992", "4%", "16.6 mm"]

  choose_file(tab, "{text}2021-01-01 00:00,90,10,12.5,0,3753\n")
  expect alerts(tab)[0].starts_with("garden.csv wasn’t opened. Line 87,674, column time: ")
}

test "a counter may leap to its limit in one hour" {
  tab = open_log("{header}\n2020-01-01 00:00,90,9,0,0,0\n2020-01-01 01:00,90,9,0,0,9999999")
  tab.click("Rainfall")
  expect all_rows(tab) == ["1 Jan 2020, 01:00 | 1 h | 1,999,999.8 mm | 1,999,999.8 mm | E"]
  expect captions(tab)[0] == "Average direction of the rain: 90° E, from only 1 hour"
}

test "record 1 never stands in while a kept log is being read" {
  tab = open_log(new_year_log)
  always(() => heading(tab) != record_1 and alerts(tab).is_empty(), () => tab.reload())
  expect heading(tab) == new_year_heading
}

test "a log that's opened elsewhere in the middle of a sweep gets that arc" {
  tab = open_log(new_year_log)
  point(tab, "hour", 335.0)
  tab.pointer_down()
  tab.store_file(storage_key, new_year_log.replace("5003", "5001").bytes)
  tab.pointer_up()
  expect becomes_true(5s, () => figures(tab)[..3] == ["1", "–", "0.2 mm"])
}

test "a log stands up to random use" {
  set_time_limit(120s)
  open_log(new_year_log).run_random_steps(40)
}

test "with several lines an hour, each hour's last line stands for it" {
  tab = open_log(frequent_log)
  expect figures(tab) == ["5", "–", "1.4 mm", "7.6 km/h", "15.1 °C", "1"]
  expect figure_notes(tab)[2] == "of 1.8 mm in all, counting 0.4 mm in outages"
  expect tab.texts(css(".verdict strong, .verdict .note"))
    == ["Too few hours to tell.", "The record has too little wind or rain to judge."]
  expect all_rows(tab) == ["1 Jun 2023, 10:00 | 5 h | outage 1.8 mm | 1.8 mm | E"]
  tab.click("Outages and resets")
  expect all_rows(tab) == ["1 Jun 2023, 12:00 | Outage | 2 h | 0.4 mm"]
  tab.click("Calm, sunny spells")
  expect all_rows(tab) == ["1 Jun 2023, 15:00 | 1 h | 19.0 °C"]
}

test "a thinned log survives a reload, and is saved in whole hours" {
  tab = open_log(frequent_log)
  tab.visit("/?record=own&wind=all&hours=10-10")
  for _ in 0..2 {
    expect figures(tab) == ["1", "–", "1.2 mm", "16.0 km/h", "12.0 °C", "0"]
    expect tab.has_text(css(".verdict .note"), "Try a wider arc")
    tab.reload()
  }

  expect save_log(tab) == """
    time,direction,speed,temperature,sunlight,counter
    2023-06-01 09:00,210,7,14.5,350,40
    2023-06-01 10:00,90,16,12.0,50,46
    2023-06-01 11:00,100,8,13.5,200,47
    2023-06-01 14:00,260,5,16.5,550,49
    2023-06-01 15:00,,2,19.0,700,49

    """
}

// The figures, the storms, the faults and the saved file.
fn logbook_and_file(tab: BrowserTab) -> List<Text> {
  tab.click("Storms")
  storms = all_rows(tab)
  tab.click("Outages and resets")
  figures(tab) + storms + all_rows(tab) + [save_log(tab)]
}

test "a line at half past reads just as one on the hour does" {
  tab = open_log(new_year_log)
  on_the_hour = logbook_and_file(tab)
  choose_file(tab, new_year_log.replace("03:00", "03:30"), name: "half-past.csv")
  expect heading(tab).contains("half-past.csv") and logbook_and_file(tab) == on_the_hour
}

test "record 1 is the same with a misleading line before each of its own" {
  set_time_limit(120s)
  tab = open_cleared()
  (invented, text) = (findings(tab), save_log(tab))
  var doubled = "{text.lines()[0]}\n"
  for line in text.lines()[1..] {
    (hour, counter) = (line[..13], line.split(',').list()[5])
    doubled.add("{hour}:20,,0,0,2000,{counter},0,0\n{hour}:50{line[16..]}\n")
  }

  choose_file(tab, doubled)
  expect heading(tab) == "Hourly readings from garden.csv, 1 Jan 2024 to 31 Dec 2026"
  expect findings(tab) == invented and has_storms(tab, "345", "2,552.8")
  expect figures(tab)[5] == "468" and save_log(tab) == text
}

test "rain within the first hour, or before a reset within an hour, is counted and saved" {
  tab = open_log("""
    {header}
    2023-06-01 09:40,200,6,14.0,0,40
    2023-06-01 09:50,90,7,14.5,0,42
    2023-06-01 10:10,200,8,14.0,0,42
    2023-06-01 10:50,90,9,13.0,0,43
    2023-06-01 11:10,200,10,12.0,0,48
    2023-06-01 11:20,200,11,12.0,0,0
    2023-06-01 11:50,90,14,11.5,0,2
    """)
  shown = logbook_and_file(tab)
  expect shown[..8] == [
    "3",
    "–",
    "2.0 mm",
    "10.0 km/h",
    "13.0 °C",
    "0",
    "1 Jun 2023, 09:00 | 3 h | reset 2.0 mm | 2.0 mm | E",
    "1 Jun 2023, 11:00 | Counter reset | – | 1.4 mm",
  ]

  expect shown[8].lines()[1..].map(line => Text(line[11..16])).join(" ")
    == "09:40 09:50 10:00 11:10 11:20 11:50"
  choose_file(tab, shown[8], name: "saved.csv")
  expect heading(tab).contains("saved.csv") and logbook_and_file(tab) == shown
}

test "three years of lines ten minutes apart open, and survive a reload" {
  set_time_limit(240s)

  // The counter rises at each 12:30, which is 69 lines before midnight.
  tab = open_log(
    regular_log(
      1095 * 144,
      at => "90,10,12.5,0,{100 + (at + 69) / 144}",
      minutes_apart: 10,
      from: Date { year: 2021, month: 1, day: 1 },
    )
  )

  expect figures(tab)[0] == "26,280" and has_storms(tab, "1,095", "219.0")
  tab.reload()
  expect heading(tab).ends_with("1 Jan 2021 to 31 Dec 2023")
  expect figures(tab)[0] == "26,280" and has_storms(tab, "1,095", "219.0")
  storms = all_rows(tab)
  expect storms.size == 1095
    and storms.all(row => row.ends_with(", 12:00 | 1 h | 0.2 mm | 0.2 mm | E"))
  tab.click("Outages and resets")
  expect tab.is_visible("The logger never failed.")
}

test "600,000 lines open, not counting a blank one, and one more is refused" {
  set_time_limit(480s)
  start = Date { year: 2020, month: 1, day: 1 }
  text = regular_log(600_000, _ => "90,10,12.5,0,0", minutes_apart: 1, from: start)
  tab = open_log("{text} \n")
  expect figures(tab)[0] == "10,000"
  choose_file(tab, "{text}2021-02-20 16:00,90,10,12.5,0,0\n", name: "longer.csv")
  expect alerts(tab)
    == ["longer.csv wasn’t opened. Line 600,002: a log may have up to 600,000 lines of readings."]
  expect heading(tab) == "Hourly readings from garden.csv, 1 Jan 2020 to 20 Feb 2021"
}
