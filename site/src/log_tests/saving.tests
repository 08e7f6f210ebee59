// Saving a record as a file, and opening that again.
import test_tabs { BrowserTab, open_tab }
import ../testing/logs { airfield_header }
import ../testing/screen { figures, findings, has_storms, heading, number_in }
import ../testing/steps { choose_file, open_cleared, save_log }

with test_tabs

test "a record is saved whole, whatever is selected" {
  tab = open_cleared()
  tab.click("What brings rain on winter nights?")
  lines = save_log(tab).lines().map(line => Text(line))
  expect lines.size == 1 + 25_879 and tab.downloads()[0].name == "invented-garden-1.csv"
  expect lines[..2] == [Text(airfield_header), "2024-01-01 00:00,254,10,3.2,0,0,12,3.2"]
}

test "record 1, saved and opened, has the same petals, figures, verdict, storms and file" {
  set_time_limit(120s)
  tab = open_cleared()
  (invented, text) = (findings(tab), save_log(tab))
  choose_file(tab, text)
  expect heading(tab) == "Hourly readings from garden.csv, 1 Jan 2024 to 31 Dec 2026"
  expect findings(tab) == invented and has_storms(tab, "345", "2,552.8")
  expect save_log(tab) == text
}

fn all_rain(tab: BrowserTab) -> F64 { number_in(figures(tab)[2]) }

test "record 25, saved and opened, lacks the three tips of its first hour" {
  set_time_limit(120s)
  tab = open_tab("/?record=25&wind=all")
  invented = all_rain(tab)
  choose_file(tab, save_log(tab))
  expect (invented - all_rain(tab)).is_near(0.6, 0.001)
}
