// Reads back what the page shows.
import test_tabs { BrowserTab, css }

pub fn heading(tab: BrowserTab) -> Text { tab.texts(css("hgroup p")).join("") }
pub fn alerts(tab: BrowserTab) -> List<Text> { tab.texts(css(".alert")) }
pub fn choices(tab: BrowserTab) -> List<Text> { tab.texts(css(".choice")) }
pub fn captions(tab: BrowserTab) -> List<Text> { tab.texts(css(".caption")) }
pub fn figures(tab: BrowserTab) -> List<Text> { tab.texts(css(".figure")) }
pub fn figure_notes(tab: BrowserTab) -> List<Text> { tab.texts(css(".figures .note")) }

pub fn number_in(text: Str) -> F64 {
  digits = text.bytes.filter(byte => byte.is_digit() or byte == '.')
  digits.utf8_lossy().to_float() else panic("there's no number in {text}")
}

// The value at the end of a dial's scale, which is the label on its outer ring.
pub fn full_scale(tab: BrowserTab, dial: Str) -> F64 {
  number_in(tab.texts(css(".dial-{dial} .scale"))[1])
}

const hub_edge = 38.0
const outer_ring = 152.0

// The value that's drawn this far from a dial's centre, on a scale that ends at `most`.
pub fn value_at(radius: F64, most: F64) -> F64 {
  most * (radius - hub_edge) / (outer_ring - hub_edge)
}

// Reads a petal's value off the drawing, by its length.
pub fn drawn_value(tab: BrowserTab, dial: Str, slot: Int, band: Int = 0) -> F64 {
  shape = css(".dial-{dial} .petal[data-slot='{slot}'] .band-{band}")
  value_at(outer_ring * number_in(tab.attribute(shape, "transform") else ""), full_scale(tab, dial))
}

// Every row of the logbook's table, page by page, with its cells joined.
pub fn all_rows(tab: BrowserTab) -> List<Text> {
  var rows = List<Text>()
  loop {
    columns = tab.count(css(".logbook thead th"))
    for row in tab.texts(css(".logbook tbody td")).chunks(columns) { rows.push(row.join(" | ")) }
    if not tab.is_visible("Next page") or tab.is_disabled("Next page") { return rows }
    tab.click("Next page")
  }
}

pub fn page_shown(tab: BrowserTab) -> Text {
  tab.texts(css(".logbook nav [aria-current]")).join("")
}

// Whether the logbook lists this many storms, with this many millimetres of rain.
pub fn has_storms(tab: BrowserTab, count: Str, rain: Str) -> Bool {
  note = tab.texts(css(".logbook .note"))[0]
  note.starts_with("{count} storms ") and note.contains(" or {rain} mm in all.")
}

// Every petal's size on every tab, and what's written about the record.
pub fn findings(tab: BrowserTab) -> List<Text> {
  var found = tab.texts(css(".verdict, .figures, .logbook"))
  for title in ["Rainfall", "Wind", "Shelter", "False heat", "Chance of rain"] {
    tab.click(title)
    found.append(tab.texts(css(".scale, .hub-value, .caption")))
    for (dial, slots) in [("direction", 36), ("hour", 24), ("season", 36)] {
      for slot in 0..slots {
        petal = css(".dial-{dial} [data-slot='{slot}'] .band-0")
        found.push(tab.attribute(petal, "transform") else panic("a petal has no size"))
      }
    }
  }

  found
}
