// What can fairly be read from the station's log, hour by hour.
part read_hours
part proofs/reopening

import ./average { Angle }
import ./calendar { Hour }
import ./entries { Airfield }

// The vane needs this many km/h to turn. In less, it points wherever it was left.
pub const calm_below = 3

// Sunlight of this many W/m² warms the thermometer's shield, unless there's wind to cool it.
pub const sunny_from = 400

// What's known of an hour's rain. It can only be called wet or dry if it's `timed`.
pub type Rain =
  // The reading's tips fell in this very hour.
  | timed
  // The counter goes on through an outage, so they may have fallen in any of its hours, or in this.
  | from_outage
  // The log begins here with its counter already running, so there's nothing to count from.
  | uncounted

// An hour that has a line in the log. Only `read_hours` makes one.
pub type Reading {
  pub readonly hour: Hour,
  // How many hours of outage came just before this one.
  pub readonly missed: Size,
  pub readonly direction: Angle?,
  pub readonly speed: Size,
  pub readonly temperature: Int,
  pub readonly sunlight: Size,
  pub readonly counter: Size,
  // The tips since the reading before, and what's known of when they fell.
  pub readonly tips: Size,
  pub readonly rain: Rain,
  pub readonly was_reset: Bool,
  pub readonly airfield: Airfield?,
}
  // Calm readings have no direction, and all others have one.
  claim (@direction is none) == (@speed < calm_below)
  // An outage never reaches back before the calendar begins.
  claim @missed <= @hour
  claim (@rain == :from_outage) == (@missed > 0)
  // A reading that has nothing to count from brings no rain, and is no fault.
  claim if @rain == :uncounted { @tips == 0 and @missed == 0 and not @was_reset }

pub fn Reading.is_calm(self) -> Bool {
  claim result == (@speed < 3)

  @direction is none
}

// Whether the thermometer probably reads high. This goes by the station's own instruments.
pub fn Reading.is_suspect(self) -> Bool {
  claim result == (@speed < 3 and @sunlight >= 400)

  @is_calm() and @sunlight >= sunny_from
}

// How far the thermometer is above the airfield's, in tenths of a degree.
pub fn Reading.excess_heat(self) -> Int? {
  claim (result is none) == (@airfield is none)

  @temperature - (try @airfield).temperature
}

pub fn Reading.follows_outage(self) -> Bool { @rain == :from_outage }

// The tips that fell in this very hour, if that's known.
pub fn Reading.timed_tips(self) -> Size? {
  if @rain == :timed { @tips } else { none }
}

pub fn Reading.is_known_wet(self) -> Bool { @rain == :timed and @tips > 0 }

// The tips that turned up after an outage, and so have no hour and no wind.
pub fn Reading.outage_tips(self) -> Size {
  if @follows_outage() { @tips } else { 0 }
}

// The first hour in which its tips could have fallen, which is where any outage before it began.
pub fn Reading.earliest_hour(self) -> Hour { @hour - @missed }
