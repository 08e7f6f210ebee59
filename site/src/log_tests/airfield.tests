// What the page leaves out for a log that has no airfield.
import test_tabs { BrowserTab, css }
import ../testing/logs { airfield_header, line_at, log_of, new_year_log }
import ../testing/screen { all_rows, captions, figures }
import ../testing/steps { choose_file, open_cleared, open_log }

with test_tabs

fn mentions_airfield(tab: BrowserTab) -> Bool {
  readout = tab.attribute(css(".close-up > svg"), "aria-valuetext") else ""
  "{tab.screen()} {readout}".lower_ascii().contains("airfield") or tab.count(css(".airfield")) > 0
}

test "with no airfield, nothing is compared with one, and its questions go" {
  tab = open_cleared()
  tab.click("Calm, sunny spells")
  expect mentions_airfield(tab)
  choose_file(tab, new_year_log)
  expect not mentions_airfield(tab) and all_rows(tab) == ["1 Jan 2020, 11:00 | 2 h | 7.5 °C"]
  expect tab.texts(css(".questions button"))
    == ["When are east winds wet?", "What brings rain on winter nights?"]

  choose_file(tab, "{airfield_header}\n2020-01-01 12:00,,1,9,500,0,2,7")
  expect all_rows(tab) == ["1 Jan 2020, 12:00 | 1 h | 9.0 °C | 2.0 °C"]
  expect tab.texts(css(".questions button"))[2..]
    == ["What blocks the wind?", "When does it read too warm?"]
}

test "Shelter and False heat say which columns they need, and their dials still select" {
  tab = open_log(new_year_log)
  tab.click(each("Shelter", "False heat"))
  tab.press_in("The hour dial", "right")
  expect figures(tab)[0] == "2" and tab.count(css(".petal, .needle, .usual, .scale")) == 0
  expect tab.texts(css(".hub-value")) == ["–", "–", "–"]
  expect captions(tab) == List.filled(3, Text("Needs airfield_speed and airfield_temperature"))
  expect tab.has_text(css(".instruments .legend"), "needs the columns airfield_speed and")
}

test "with no airfield, the highest spell is first, even after a sort by the airfield" {
  tab = open_cleared()
  tab.click("Calm, sunny spells")
  if each(false, true) { tab.click("Above the airfield") }
  lines = [(0, 20), (1, 30), (2, 9)].map(((day, peak)) => line_at(24 * day + 12, ",0,{peak},800,0"))
  choose_file(tab, log_of(lines))
  expect tab.texts(css(".logbook td:nth-child(3)")) == ["30.0 °C", "20.0 °C", "9.0 °C"]
}
