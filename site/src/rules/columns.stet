// The columns of a log's file, and what each one may hold.
import ./cells
import ./entries { Airfield, Entry }
import ./readings { calm_below }

pub type Column =
  | time
  | direction
  | speed
  | temperature
  | sunlight
  | counter
  | airfield_speed
  | airfield_temperature

pub fn Column.is_airfield(self) -> Bool { self is :airfield_speed | :airfield_temperature }

// A number is rounded to a whole one or to tenths, and then has to be within its limits.
type Form =
  | time
  | whole(low: Int, high: Int, unit: Literal)
  | tenths(low: Int, high: Int, unit: Literal)
  | tips(low: Int, high: Int)

table form_of(column: Column) -> Form {
  :time                                 => :time
  :direction                            => :whole(0, 360, "°")
  :speed or :airfield_speed             => :whole(0, 500, " km/h")
  :temperature or :airfield_temperature => :tenths(-90, 90, " °C")
  :sunlight                             => :whole(0, 2000, " W/m²")
  :counter                              => :tips(0, 9_999_999)
}

// What the column holds, in words for the help and for a refusal.
pub fn Column.holds(self) -> Text {
  match form_of(self) {
    :time => "a time from 2000 to 2099, such as 2019-12-31 23:50"
    :whole(low, high, unit) | :tenths(low, high, unit) => "a number {from_to(low, high)}{unit}"
    :tips(low, high) => "a whole number of tips {from_to(low, high)}"
  }
}

fn from_to(low: Int, high: Int) -> Text { "from {low.with_commas()} to {high.with_commas()}" }

// A cell's value in an Entry's units, if it's one that the column may hold.
pub fn Column.read(self, cell: Str) -> Int? {
  match form_of(self) {
    :time => try cells.read_time(cell)
    :whole(low, high, _) => within(try cells.read_whole(cell), low, high)
    :tenths(low, high, _) => within(try cells.read_tenths(cell), 10 * low, 10 * high)
    :tips(low, high) => within(try cell.to_int(), low, high)
  }
}

fn within(value: Int, low: Int, high: Int) -> Int? {
  if low <= value <= high { value } else { none }
}

// Puts a value that `read` gave into its place in an entry.
pub fn Column.store(self, value: Int, edit entry: Entry) {
  match self {
    :time => (entry.hour, entry.minute) = (value / 60, value % 60)
    :direction => entry.vane = value % 360
    :speed => entry.speed = value
    :temperature => entry.temperature = value
    :sunlight => entry.sunlight = value
    :counter => entry.counter = value
    :airfield_speed => entry.airfield = Airfield { ..airfield_of(entry), speed: value }
    :airfield_temperature => entry.airfield = Airfield { ..airfield_of(entry), temperature: value }
  }
}

pub fn Column.write(self, entry: Entry) -> Text {
  match self {
    :time => cells.write_time(entry.time())
    :direction => if entry.speed < calm_below { "" } else { "{entry.vane}" }
    :speed => "{entry.speed}"
    :temperature => cells.write_tenths(entry.temperature)
    :sunlight => "{entry.sunlight}"
    :counter => "{entry.counter}"
    :airfield_speed => "{airfield_of(entry).speed}"
    :airfield_temperature => cells.write_tenths(airfield_of(entry).temperature)
  }
}

fn airfield_of(entry: Entry) -> Airfield { entry.airfield else panic("the log has no airfield") }
