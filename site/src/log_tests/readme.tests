// What README.md says that the page shows for its examples.
import test_tabs { css }
import ../testing/logs { line_at, log_of }
import ../testing/screen { all_rows, captions, choices, drawn_value, figure_notes, figures }
import ../testing/steps { open_log }

with test_tabs

const june_log = """
  time,direction,speed,temperature,sunlight,counter
  2023-06-01 09:00,250,8,14.0,300,0
  2023-06-01 10:00,90,12,13.0,100,5
  2023-06-01 11:00,100,14,12.0,50,15
  2023-06-01 12:00,,1,18.0,600,15
  2023-06-01 15:00,260,10,17.0,500,17
  """

test "the example runs as shown" {
  tab = open_log(june_log, query: "", name: "june.csv")
  expect choices(tab)[0] == "45° to 135°" and figures(tab)[..3] == ["2", "–", "3.0 mm"]
  expect figure_notes(tab)[2] == "of 3.4 mm in all, counting 0.4 mm in outages"

  tab.click("Rainfall")
  expect drawn_value(tab, "direction", 9).is_near(1.0, 0.01)
  expect drawn_value(tab, "direction", 10).is_near(2.0, 0.01)
  expect captions(tab)[0] == "Average direction of the rain: 97° E, from only 2 hours"
  expect all_rows(tab) == ["1 Jun 2023, 10:00 | 6 h | outage 3.4 mm | 3.0 mm | E"]

  tab.click("Clear all")
  expect (figures(tab)[0], figures(tab)[5]) == ("5", "1")
  expect tab.texts(css(".verdict strong")) == ["Too few hours to tell."]
}

// Lines ten minutes apart, within one hour.
fn one_hour_log(counters: [Int]) -> Text {
  log_of(List.filled_by(counters.size, at => {
    line_at(9, "90,10,15,0,{counters[at]}", minute: 10 * at)
  }))
}

test "the known limits of the counter are as given" {
  glitch = open_log(one_hour_log([4512, 4511, 4512]))
  expect all_rows(glitch) == ["1 Jun 2023, 09:00 | 1 h | reset 902.4 mm | 902.4 mm | E"]

  tab = open_log(one_hour_log([50, 0]))
  tab.click("Outages and resets")
  expect figures(tab)[2] == "0.0 mm" and tab.is_visible("The logger never failed.")
}
