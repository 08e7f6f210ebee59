// The largest logs that may be opened.
import test_tabs { css }
import time { Date }
import ../testing/logs { header, regular_log }
import ../testing/screen { alerts, all_rows, captions, figures, has_storms, heading }
import ../testing/steps { choose_file, open_log, sweep }

with test_tabs

test "ten years of hours open, survive a reload and can be swept, and one more is refused" {
  set_time_limit(240s)

  // The counter rises at each noon.
  start = Date { year: 2011, month: 1, day: 1 }
  text = regular_log(3653 * 24, hour => "90,10,12.5,0,{100 + (hour + 12) / 24}", from: start)
  tab = open_log(text)
  tab.reload()
  expect figures(tab)[0] == "87,672" and has_storms(tab, "3,653", "730.6")
  expect tab.texts(css(".year > span")) == List.filled_by(10, i => "{2011 + i}")
  sweep(tab, "season", [55.0])
  expect tab.address().ends_with("season=5-5") and figures(tab)[..3] == ["1,992", "4%", "16.6 mm"]

  choose_file(tab, "{text}2021-01-01 00:00,90,10,12.5,0,3753\n")
  expect alerts(tab)[0].starts_with("garden.csv wasn’t opened. Line 87,674, column time: ")
}

test "three years of lines ten minutes apart open, and survive a reload" {
  set_time_limit(240s)

  // The counter rises at each 12:30, which is 69 lines before midnight.
  tab = open_log(
    regular_log(
      1095 * 144,
      at => "90,10,12.5,0,{100 + (at + 69) / 144}",
      minutes_apart: 10,
      from: Date { year: 2021, month: 1, day: 1 },
    )
  )

  expect figures(tab)[0] == "26,280" and has_storms(tab, "1,095", "219.0")
  tab.reload()
  expect heading(tab).ends_with("1 Jan 2021 to 31 Dec 2023")
  expect figures(tab)[0] == "26,280" and has_storms(tab, "1,095", "219.0")
  storms = all_rows(tab)
  expect storms.size == 1095
    and storms.all(row => row.ends_with(", 12:00 | 1 h | 0.2 mm | 0.2 mm | E"))
  tab.click("Outages and resets")
  expect tab.is_visible("The logger never failed.")
}

test "600,000 lines open, not counting a blank one, and one more is refused" {
  set_time_limit(480s)
  start = Date { year: 2020, month: 1, day: 1 }
  text = regular_log(600_000, _ => "90,10,12.5,0,0", minutes_apart: 1, from: start)
  tab = open_log("{text} \n")
  expect figures(tab)[0] == "10,000"
  choose_file(tab, "{text}2021-02-20 16:00,90,10,12.5,0,0\n", name: "longer.csv")
  expect alerts(tab)
    == ["longer.csv wasn’t opened. Line 600,002: a log may have up to 600,000 lines of readings."]
  expect heading(tab) == "Hourly readings from garden.csv, 1 Jan 2020 to 20 Feb 2021"
}

test "a counter may leap to its limit in one hour" {
  tab = open_log("{header}\n2020-01-01 00:00,90,9,0,0,0\n2020-01-01 01:00,90,9,0,0,9999999")
  tab.click("Rainfall")
  expect all_rows(tab) == ["1 Jan 2020, 01:00 | 1 h | 1,999,999.8 mm | 1,999,999.8 mm | E"]
  expect captions(tab)[0] == "Average direction of the rain: 90° E, from only 1 hour"
}
