// How the browser keeps a log, through reloads and among its tabs.
import test_tabs { becomes_true, css, open_tab }
import ./testing/logs { new_year_figures, new_year_heading, new_year_log, regular_log, with_notes }
import ./testing/screen { alerts, captions, figures, has_storms, heading, page_shown }
import ./testing/steps { choose_file, open_log, point, save_log }

with test_tabs

const record_1 = "Three years of hourly readings from invented garden no. 1"
const no_log = "This browser has no log, so this is invented record 1."

test "a log survives a reload, can be saved, and is gone once it's forgotten" {
  (tab, address) =
    (open_log(new_year_log), "/?record=own&show=rainfall&wind=35-1&hours=22-0&season=35-0")
  tab.visit(address)
  for _ in 0..2 {
    expect figures(tab) == ["3", "–", "2.0 mm", "11.0 km/h", "−0.1 °C", "0"]
      and alerts(tab).is_empty()
    expect captions(tab)[0] == "Average direction of the rain: 0° N, from only 3 hours"
    tab.reload()
  }

  expect save_log(tab) == """
    time,direction,speed,temperature,sunlight,counter
    2019-12-31 21:00,350,10,1.0,0,5000
    2019-12-31 22:00,350,12,0.5,0,5003
    2019-12-31 23:00,0,10,-0.3,0,5007
    2020-01-01 00:00,10,11,-0.4,0,3
    2020-01-01 03:00,20,8,-1.0,0,5
    2020-01-01 11:00,,2,6.0,450,5
    2020-01-01 12:00,,0,7.5,500,5
    2020-01-01 13:00,90,3,5.0,420,6

    """

  tab.click("Forget my log")
  expect heading(tab) == record_1
    and alerts(tab).is_empty()
    and tab.stored_file(storage_key) is none
  expect not tab.is_visible("My log") and not tab.is_visible("Forget my log")
  tab.back()
  expect heading(tab) == record_1 and alerts(tab) == [no_log]
  tab.visit(address)
  expect heading(tab) == record_1 and alerts(tab) == [no_log] and tab.count(css(".house")) == 1
  tab.click("Invent another record")
  expect heading(tab).ends_with("no. 2") and alerts(tab).is_empty()
}

test "from a log, the next record is the first, and My log or Back returns" {
  tab = open_tab("/?record=7")
  choose_file(tab, new_year_log)
  tab.click("Invent another record")
  expect heading(tab) == record_1
  tab.back()
  expect heading(tab) == new_year_heading
  tab.click("Invent another record")
  tab.reload()
  tab.click("My log")
  expect heading(tab) == new_year_heading
}

test "record 1 never stands in while a kept log is being read" {
  tab = open_log(new_year_log)
  always(() => heading(tab) != record_1 and alerts(tab).is_empty(), () => tab.reload())
  expect heading(tab) == new_year_heading
}

test "a log that can't be kept is shown anyway, and the one that it replaced doesn't come back" {
  tab = open_log(new_year_log)
  tab.set_storage_full(true)
  choose_file(tab, new_year_log, name: "later.csv")
  tab.click("Invent another record")
  tab.click("My log")
  expect heading(tab).contains("later.csv") and figures(tab) == new_year_figures
  expect alerts(tab) == ["This browser couldn’t keep your log, so it will be gone after a reload."]
  tab.reload()
  expect heading(tab) == record_1 and alerts(tab) == [no_log]
}

test "a kept log that's been damaged isn't shown, and can be forgotten" {
  tab = open_log(new_year_log)
  tab.store_file(storage_key, each(Text("time,dir"), with_notes([`"heavy`, `hail 1"`])).bytes)
  tab.reload()
  expect alerts(tab) == ["This browser couldn’t read a kept log, so this is invented record 1."]
  tab.click("Forget my log")
  expect tab.stored_file(storage_key) is none
}

test "two tabs share one log, as each of them opens or forgets it" {
  one = open_log(new_year_log)
  other = open_tab("/?record=own")
  expect heading(other) == new_year_heading
  choose_file(other, new_year_log, name: "later.csv")
  expect becomes_true(5s, () => heading(one).contains("later.csv"))
  one.click("Forget my log")
  expect becomes_true(5s, () => heading(other) == record_1) and alerts(other) == [no_log]
}

test "a log that's opened elsewhere in the middle of a sweep gets that arc" {
  tab = open_log(new_year_log)
  point(tab, "hour", 335.0)
  tab.pointer_down()
  tab.store_file(storage_key, new_year_log.replace("5003", "5001").bytes)
  tab.pointer_up()
  expect becomes_true(5s, () => figures(tab)[..3] == ["1", "–", "0.2 mm"])
}

// At each noon, the counter rises by the day of the month.
fn wetter_each_day(days: Size) -> Text {
  regular_log(24 * days, hour => {
    noons = (hour + 12) / 24
    "90,10,15,0,{noons * (noons + 1) / 2}"
  })
}

test "a log that another tab opens is a new record, even under the same name" {
  one = open_log(wetter_each_day(10), name: "a.csv")
  one.click("Page 2")
  one.click("1 Jun 2023, 12:00")
  expect page_shown(one) == "2" and one.texts(css(".close-up h2")) == ["The storm of 1 Jun 2023"]

  _ = open_log(wetter_each_day(12), name: "a.csv")
  expect becomes_true(5s, () => has_storms(one, "12", "15.6"))
  expect page_shown(one) == "1" and one.texts(css(".close-up h2")) == ["The storm of 12 Jun 2023"]
}
