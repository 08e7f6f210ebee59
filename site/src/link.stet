// Writes what the page is showing as an address, and reads it back. So a finding can be sent to a
// friend, and Back undoes a sweep.
import ./rules/arc { Arc }
import ./rules/dials { Dial }
import ./rules/hunch { Quarter }
import ./rules/lens { Lens }
import ./rules/selection { Selection, Wind }

pub type RecordNumber = Int where 1 <= it <= 9999

pub type Source = invented(RecordNumber) | own

pub data Look { record: Source, lens: Lens, selection: Selection }

pub fn write(look: Look) -> Href {
  wind = if look.selection.wind == :calm {
    "calm"
  } else {
    write_arc(look.selection.arc(:direction))
  }

  (hours, season) = (write_arc(look.selection.hours), write_arc(look.selection.season))
  record = if look.record is :invented(number) { "{number}" } else { "own" }
  "?record={record}&show={look.lens.name}&wind={wind}&hours={hours}&season={season}"
}

fn write_arc(chosen: Arc?) -> Text {
  arc = chosen else return "all"
  "{arc.first}-{arc.last()}"
}

// Anyone can edit an address, so a part that makes no sense is taken to select everything.
// `parameter` gives the value of one of the address's parameters.
pub fn read(parameter: fn(Str) -> Text?) -> Look {
  Look {
    record: read_source(parameter("record") else ""),
    lens: Lens.from_name(parameter("show") else "") else :chance,
    selection: Selection {
      wind: read_wind(parameter("wind")),
      hours: read_arc(:hour, parameter("hours") else ""),
      season: read_arc(:season, parameter("season") else ""),
    },
  }
}

fn read_source(text: Str) -> Source {
  if text == "own" { :own } else { :invented(RecordNumber.of(text.to_int() else 1) else 1) }
}

// A first visit opens on the hunch.
fn read_wind(written: Text?) -> Wind {
  text = written else return :from(Quarter.east.arc())
  if text == "calm" { return :calm }
  :from(read_arc(:direction, text) else return :any_wind)
}

fn read_arc(dial: Dial, text: Str) -> Arc? {
  (before, some(after)) = text.cut('-') else return none
  (first, last) = (try before.to_int(), try after.to_int())
  if 0 <= first < dial.slots and 0 <= last < dial.slots { dial.arc(first, last) } else { none }
}
