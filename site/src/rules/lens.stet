// A lens is what the petals of the dials measure.
import ./readings { Reading }

pub type Lens = chance | rainfall | wind | shelter | heat

// A petal is drawn in bands, from the mildest hours at its tip to the most severe at its root.
pub const band_count = 4
pub type Band = Int where 0 <= it < band_count

// The thermometer counts as high from this many tenths of a degree above the airfield's.
const high_from = 10

// A share of fewer hours than this is mostly luck, so it isn't given. An average of fewer says so.
pub const fewest_trusted_hours = 10

// What one reading adds to a petal. For a lens that shows a share, `base` is what it's a share of.
pub data Sample { amount: Size, base: Size = 0, band: Band = 0, hours: Size = 1 }

const unmeasured = Sample { amount: 0, hours: 0 }

pub fn Lens.is_share(self) -> Bool { self is :chance | :shelter | :heat }
pub fn Lens.needs_airfield(self) -> Bool { self is :shelter | :heat }

// Whether this many measured hours are enough to say anything, on a dial or in a figure. An amount
// of rain needs one, or it would pass for dry. Only a count of hours can do with none.
pub fn Lens.has_enough(self, hours: Int) -> Bool {
  hours >= match self {
    :chance | :shelter | :heat => fewest_trusted_hours
    :rainfall => 1
    :wind => 0
  }
}

// Whether a reading tells a tab anything.
pub spec fn Lens.can_measure(self, reading: Reading) -> Bool {
  match self {
    :chance | :rainfall => reading.rain == :timed
    :wind => true
    :shelter | :heat => reading.airfield is not none
  }
}

// What a reading counts for on each tab.
pub spec fn Lens.amount_in(self, reading: Reading) -> Size {
  match self {
    :chance => if reading.rain == :timed and reading.tips > 0 { 1 } else { 0 }
    :rainfall => if reading.rain == :timed { reading.tips } else { 0 }
    :wind => 1
    :shelter => if reading.airfield is none { 0 } else { reading.speed }
    :heat => {
      airfield = reading.airfield else return 0
      if reading.temperature >= airfield.temperature + 10 { 1 } else { 0 }
    }
  }
}

// What that's a share of.
pub spec fn Lens.base_in(self, reading: Reading) -> Size {
  match self {
    :chance => if reading.rain == :timed { 1 } else { 0 }
    :rainfall | :wind => 0
    :shelter => reading.airfield?.speed else 0
    :heat => if reading.airfield is none { 0 } else { 1 }
  }
}

pub fn Lens.sample(self, reading: Reading) -> Sample {
  claim result.amount == @amount_in(reading) and result.base == @base_in(reading)
  claim result.hours == if @can_measure(reading) { 1 } else { 0 }

  // What a log lacks counts for nothing, not even as an hour of no rain or of no difference. So
  // rain from an outage is never credited to the wind or the hour that came after it.
  claim if not @can_measure(reading) { result == Sample { amount: 0, base: 0, hours: 0 } }

  match self {
    :chance => {
      tips = reading.timed_tips() else return unmeasured
      Sample { amount: if reading.is_known_wet() { 1 } else { 0 }, base: 1, band: rain_band(tips) }
    }
    :rainfall => {
      tips = reading.timed_tips() else return unmeasured
      Sample { amount: tips, band: rain_band(tips) }
    }
    :wind => Sample { amount: 1, band: wind_band(reading) }
    :shelter => {
      airfield = reading.airfield else return unmeasured
      Sample { amount: reading.speed, base: airfield.speed, band: 1 }
    }
    :heat => {
      excess = reading.excess_heat() else return unmeasured
      Sample { amount: if excess >= high_from { 1 } else { 0 }, base: 1, band: heat_band(excess) }
    }
  }
}

pub fn rain_band(tips: Size) -> Band {
  if tips >= 10 { 3 } else if tips >= 5 { 2 } else { 1 }
}

fn wind_band(reading: Reading) -> Band {
  if reading.is_calm() {
    0
  } else if reading.speed < 12 {
    1
  } else if reading.speed < 20 {
    2
  } else {
    3
  }
}

fn heat_band(excess: Int) -> Band {
  if excess >= 30 { 3 } else if excess >= 20 { 2 } else { 1 }
}
