import test_tabs { BrowserTab }
import ../app { open_cleared }
import ../testing/logs { airfield_header }

with test_tabs

pub fn saved(tab: BrowserTab) -> Text {
  tab.click("Save this log")
  (tab.downloads().last() else panic("nothing was downloaded")).text()
}

test "a record is saved whole, whatever is selected" {
  tab = open_cleared()
  tab.click("What brings rain on winter nights?")
  lines = saved(tab).lines().map(line => Text(line))
  expect lines.size == 1 + 25_879 and tab.downloads()[0].name == "invented-garden-1.csv"
  expect lines[..2] == [Text(airfield_header), "2024-01-01 00:00,254,10,3.2,0,0,12,3.2"]
}
