import test_tabs { css }
import ../testing/logs { airfield_header }
import ../testing/steps { open_cleared }

with test_tabs

test "the page explains the form of a log" {
  tab = open_cleared()
  tab.click("What’s in a log?")
  expect tab.texts(css(".log-form dt")).join(",") == airfield_header
  expect tab.texts(css(".log-form dd")) == [
    "a time from 2000 to 2099, such as 2019-12-31 23:50",
    "a number from 0 to 360°",
    "a number from 0 to 500 km/h",
    "a number from -90 to 90 °C",
    "a number from 0 to 2,000 W/m²",
    "a whole number of tips from 0 to 9,999,999",
    "a number from 0 to 500 km/h",
    "a number from -90 to 90 °C",
  ]
  expect tab.has_text(
    css(".log-form"),
    "up to 600,000 lines of readings, within ten calendar years.",
  )
  expect tab.has_text(
    css(".log-form"),
    "more often than hourly. Then each hour’s last line is used",
  )
  expect tab.has_text(css(".log-form"), "A quoted cell must close on the line where it opens")
}
