// What the page shows for a log that has few hours, or long gaps between them.
import test_tabs { BrowserTab, css }
import ./own_log { open_with }
import ./rules/log_file { gap_log, header }
import ./views/dial { point }

with test_tabs

fn open_at(text: Str, query: Str) -> BrowserTab {
  tab = open_with(text)
  tab.visit("/?record=own&{query}")
  tab
}

fn has_ring(tab: BrowserTab, dial: Str, slot: Int) -> Bool {
  tab.count(css(".dial-{dial} [data-slot='{slot}'] .unknown")) == 1
}

test "ten days of outage have no amount of rain, in the figures, a hub or a petal" {
  tab = open_at(gap_log, "show=rainfall&wind=all&season=16-16")
  expect tab.texts(css(".figure")) == ["0", "–", "–", "–", "–", "0"]
  expect tab.texts(css(".figures .note"))[2] == "of 50.0 mm in all, counting 50.0 mm in outages"
  expect tab.texts(css(".hub-value")) == ["–", "–", "0 mm"]
  expect tab.count(css(".dial-season .unknown")) == 35 and not has_ring(tab, "season", 15)
  expect tab.has_text(css(".instruments .legend"), "Too few hours")

  // It reads out the same whether it's chosen alone or pointed at.
  expect tab.texts(css(".caption"))[2] == "11 Jun to 20 Jun: 0 hours, too little to tell"
  point(tab, "season", 175.0)
  expect tab.texts(css(".caption"))[2] == "21 Jun to 30 Jun: 0 hours, too little to tell"
}

test "two hours that are known to be dry have 0.0 mm" {
  tab = open_at(gap_log, "show=rainfall&wind=all&season=15-15")
  expect tab.texts(css(".figure"))[..3] == ["2", "–", "0.0 mm"]
  expect tab.texts(css(".caption"))[2] == "1 Jun to 10 Jun: 0.0 mm in 2 hours"
}

test "a count of hours is still 0 where there are none" {
  tab = open_at(gap_log, "show=wind&wind=all&season=16-16")
  expect tab.texts(css(".hub-value")) == ["0 h", "0 h", "3 h"] and tab.count(css(".unknown")) == 0
  expect not tab.has_text(css(".instruments .legend"), "Too few hours")
}

test "a log that measured no rain at all has no total under Rainfall" {
  (counter, note) = each(
    (9, "since this log’s rain is unknown"),
    (0, "of 0.0 mm in all, counting 0.0 mm in outages"),
  )
  tab = open_at("{header}\n2023-06-01 09:00,90,10,15,0,{counter}", "wind=all")
  expect tab.texts(css(".figures .note"))[2] == note
}
