// What the page says and keeps when a file has a mistake.
import test_tabs
import ../testing/logs {
  header, line_at, log_of, new_year_figures, new_year_heading, new_year_log, spoilt_logs,
  with_notes,
}
import ../testing/screen { alerts, all_rows, figures, heading }
import ../testing/steps { choose_file, open_log }

with test_tabs

test "a file with a mistake is refused, and the open log stays, also after a reload" {
  set_time_limit(120s)
  tab = open_log(new_year_log)
  for (text, line, column) in spoilt_logs() {
    choose_file(tab, text, name: "spoilt.csv")
    place = if column is some(wrong) { "Line {line}, column {wrong.name}" } else { "Line {line}" }
    expect alerts(tab)[0].starts_with("spoilt.csv wasn’t opened. {place}: ")
    expect heading(tab) == new_year_heading and figures(tab) == new_year_figures
    tab.reload()
    expect heading(tab) == new_year_heading and figures(tab) == new_year_figures
  }
}

test "a refusal leaves an invented record too, and goes when it's dismissed or the file is mended" {
  tab = open_log(new_year_log.replace("5003", "-1"))
  expect tab.address() == "/?wind=all"
    and alerts(tab) == [
      "garden.csv wasn’t opened. Line 3, column counter: “-1” isn’t a whole number of tips from 0 to 9,999,999.",
    ]

  if each(false, true) { tab.click("Dismiss") } else { choose_file(tab, new_year_log) }
  expect alerts(tab).is_empty()
}

test "a stray quote is refused with its reason, and a quote within a cell is fine" {
  tab = open_log(with_notes([`"heavy`, "", "", `hail 1"`, ""]))
  expect alerts(tab)
    == ["garden.csv wasn’t opened. Line 2: a quoted cell must close on the line where it opens."]

  choose_file(tab, with_notes([`"heavy, cold"`, "", "", `hail 1"`, ""]))
  expect figures(tab)[0] == "5"
    and all_rows(tab) == ["1 Jun 2023, 01:00 | 4 h | 0.8 mm | 0.8 mm | E"]
  tab.click("Outages and resets")
  expect tab.is_visible("The logger never failed.")
}

fn expect_refusal(text: Str, words: Str) {
  expect alerts(open_log(text, name: "a.csv")) == ["a.csv wasn’t opened. {words}"]
}

test "a refusal says what's wrong with a line's cells" {
  thirty = "x".repeat(30)
  for (cells, words) in [
    ("90,10,15", "Line 2, column sunlight: the line has 4 cells, and the header has 6."),
    ("90,10,15,0,0,0", "Line 2: the line has 7 cells, and the header has 6."),
    (",3,15,0,0", "Line 2, column direction: it may only be empty in a calm, under 3 km/h."),
    ("90,10,,0,0", "Line 2, column temperature: an empty cell isn’t a number from -90 to 90 °C."),
    (
      "90,10,{thirty}x,0,0",
      "Line 2, column temperature: “{thirty}…” isn’t a number from -90 to 90 °C.",
    ),
  ] {
    expect_refusal(log_of([line_at(9, cells)]), words)
  }
}

test "a refusal says that a column is named twice, or that a log is too long" {
  good = line_at(9, "90,10,15,0,0")
  expect_refusal(
    log_of(["{good},10"], columns: "{header},speed"),
    "Line 1, column speed: the header names it twice.",
  )
  expect_refusal(
    log_of([good, "2033-01-01 00:00,90,10,15,0,0"]),
    "Line 3, column time: a log has to lie within 10 calendar years, and this one began in 2023.",
  )
}
