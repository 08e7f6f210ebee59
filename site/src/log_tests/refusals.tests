// What the page says and keeps when a file has a mistake.
import test_tabs
import ../testing/logs { new_year_figures, new_year_heading, new_year_log, spoilt_logs, with_notes }
import ../testing/screen { alerts, all_rows, figures, heading }
import ../testing/steps { choose_file, open_log }

with test_tabs

test "a file with a mistake is refused, and the open log stays, also after a reload" {
  set_time_limit(120s)
  tab = open_log(new_year_log)
  for (text, line, column) in spoilt_logs() {
    choose_file(tab, text, name: "spoilt.csv")
    place = if column is some(wrong) { "Line {line}, column {wrong.name}" } else { "Line {line}" }
    expect alerts(tab)[0].starts_with("spoilt.csv wasn’t opened. {place}: ")
    expect heading(tab) == new_year_heading and figures(tab) == new_year_figures
    tab.reload()
    expect heading(tab) == new_year_heading and figures(tab) == new_year_figures
  }
}

test "a refusal leaves an invented record too, and goes when it's dismissed or the file is mended" {
  tab = open_log(new_year_log.replace("5003", "-1"))
  expect tab.address() == "/?wind=all"
    and alerts(tab) == [
      "garden.csv wasn’t opened. Line 3, column counter: “-1” isn’t a whole number of tips from 0 to 9,999,999.",
    ]

  if each(false, true) { tab.click("Dismiss") } else { choose_file(tab, new_year_log) }
  expect alerts(tab).is_empty()
}

test "a stray quote is refused with its reason, and a quote within a cell is fine" {
  tab = open_log(with_notes([`"heavy`, "", "", `hail 1"`, ""]))
  expect alerts(tab)
    == ["garden.csv wasn’t opened. Line 2: a quoted cell must close on the line where it opens."]

  choose_file(tab, with_notes([`"heavy, cold"`, "", "", `hail 1"`, ""]))
  expect figures(tab)[0] == "5"
    and all_rows(tab) == ["1 Jun 2023, 01:00 | 4 h | 0.8 mm | 0.8 mm | E"]
  tab.click("Outages and resets")
  expect tab.is_visible("The logger never failed.")
}
