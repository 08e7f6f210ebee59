// What a person does on the page, for page tests to repeat.
import test_tabs { BrowserTab, css, open_tab }

pub fn open_cleared() -> BrowserTab { open_tab("/?wind=all") }

pub fn choose_file(tab: BrowserTab, contents: [u8], name: Str = "garden.csv") {
  tab.add_file(name, "text/csv", contents)
  tab.type(css("input[type=file]"), name)
}

// Opens a log in a new tab, whose address begins with this query.
pub fn open_log(text: Str, query: Str = "wind=all", name: Str = "garden.csv") -> BrowserTab {
  tab = open_tab("/?{query}")
  choose_file(tab, text, name: name)
  tab
}

// Saves the log that's shown, and gives the file's text.
pub fn save_log(tab: BrowserTab) -> Text {
  tab.click("Save this log")
  (tab.downloads().last() else panic("nothing was downloaded")).text()
}

pub fn point(tab: BrowserTab, dial: Str, degrees: F64, radius: F64 = 120.0) {
  (x, y) = (radius * degrees.to_radians().sin(), -radius * degrees.to_radians().cos())
  tab.point_at(css(".dial-{dial} > svg"), x, y)
}

// Presses at the first angle and goes through the others, without letting go.
pub fn hold(tab: BrowserTab, dial: Str, path: [F64], radius: F64 = 120.0) {
  point(tab, dial, path[0], radius: radius)
  tab.pointer_down()
  for degrees in path[1..] { point(tab, dial, degrees, radius: radius) }
}

pub fn sweep(tab: BrowserTab, dial: Str, path: [F64], radius: F64 = 120.0) {
  hold(tab, dial, path, radius: radius)
  tab.pointer_up()
}
