// What can fairly be read from the station's log, hour by hour.
part read_hours
part proofs/reopening

import ./average { Angle }
import ./calendar { Hour }
import ./entries { Airfield }

// The vane needs this many km/h to turn. In less, it points wherever it was left.
pub const calm_below = 3

// Sunlight of this many W/m² warms the thermometer's shield, unless there's wind to cool it.
pub const sunny_from = 400

// An hour that has a line in the log. Only `read_hours` makes one.
pub type Reading {
  pub readonly hour: Hour,
  // How many hours of outage came just before this one.
  pub readonly missed: Size,
  pub readonly direction: Angle?,
  pub readonly speed: Size,
  pub readonly temperature: Int,
  pub readonly sunlight: Size,
  pub readonly counter: Size,
  // The tips since the reading before. The counter goes on through an outage, so after one these
  // may have fallen in any of the missed hours.
  pub readonly tips: Size,
  pub readonly was_reset: Bool,
  // Whether it's known what the counter showed before, without which no tips can be counted.
  pub readonly has_baseline: Bool,
  pub readonly airfield: Airfield?,
}
  // Calm readings have no direction, and all others have one.
  claim (@direction is none) == (@speed < calm_below)
  // An outage never reaches back before the calendar begins.
  claim @missed <= @hour
  // A reading that has nothing to count from brings no rain, and is no fault.
  claim @has_baseline or (@tips == 0 and @missed == 0 and not @was_reset)

pub fn Reading.is_calm(self) -> Bool {
  claim result == (@speed < 3)

  @direction is none
}

// Whether the thermometer probably reads high. This goes by the station's own instruments.
pub fn Reading.is_suspect(self) -> Bool {
  claim result == (@speed < 3 and @sunlight >= 400)

  @is_calm() and @sunlight >= sunny_from
}

// How far the thermometer is above the airfield's, in tenths of a degree.
pub fn Reading.excess_heat(self) -> Int? {
  claim (result is none) == (@airfield is none)

  @temperature - (try @airfield).temperature
}

// The tips that fell in this very hour, which nobody knows after an outage or with no baseline.
pub fn Reading.timed_tips(self) -> Size? {
  if @missed == 0 and @has_baseline { @tips } else { none }
}
