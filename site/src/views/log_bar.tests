import test_tabs { css }
import ../testing/logs { airfield_header }
import ../testing/steps { open_cleared }

with test_tabs

test "the page explains the form of a log" {
  tab = open_cleared()
  tab.click("What’s in a log?")
  expect tab.texts(css(".log-form dt")).join(",") == airfield_header
  expect tab.has_text(
    css(".log-form"),
    "more often than hourly. Then each hour’s last line is used",
  )
  expect tab.has_text(css(".log-form"), "A quoted cell must close on the line where it opens")
}
