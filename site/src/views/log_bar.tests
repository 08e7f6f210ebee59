import test_tabs { BrowserTab }
import ../testing/logs { airfield_header }
import ../testing/steps { open_cleared, save_log }

with test_tabs

test "a record is saved whole, whatever is selected" {
  tab = open_cleared()
  tab.click("What brings rain on winter nights?")
  lines = save_log(tab).lines().map(line => Text(line))
  expect lines.size == 1 + 25_879 and tab.downloads()[0].name == "invented-garden-1.csv"
  expect lines[..2] == [Text(airfield_header), "2024-01-01 00:00,254,10,3.2,0,0,12,3.2"]
}
