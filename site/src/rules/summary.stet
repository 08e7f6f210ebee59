// The figures for a group of readings.
import ./lens { Lens }
import ./readings { Reading }
import ./selection { Selection }

// Everything here is a count or a sum. `timed_hours` are those whose own rain is known, and
// `tips` is their rain. The sums that need an airfield are none until a reading adds to them.
pub data Summary {
  hours: Int = 0,
  calm_hours: Int = 0,
  timed_hours: Int = 0,
  wet_hours: Int = 0,
  tips: Int = 0,
  speed: Int = 0,
  airfield_speed: Int? = none,
  temperature: Int = 0,
  suspect_hours: Int = 0,
  suspect_temperature: Int = 0,
  suspect_excess: Int? = none,
}

fn Summary.add(edit self, reading: Reading) {
  @hours += 1
  @speed += reading.speed
  if reading.airfield is some(open) { @airfield_speed = (@airfield_speed else 0) + open.speed }
  @temperature += reading.temperature
  if reading.is_calm() { @calm_hours += 1 }
  if reading.timed_tips() is some(tips) {
    @timed_hours += 1
    @tips += tips
  }

  if reading.is_known_wet() { @wet_hours += 1 }
  if reading.is_suspect() {
    @suspect_hours += 1
    @suspect_temperature += reading.temperature
    if reading.excess_heat() is some(excess) { @suspect_excess = (@suspect_excess else 0) + excess }
  }
}

// The record in three parts: what's selected, what isn't, and rain that can't be said to be either.
pub data Split { selected: Summary = Summary {}, rest: Summary = Summary {}, outage_tips: Int = 0 }

pub fn split(readings: [Reading], selection: Selection) -> Split {
  claim result.selected.hours == readings.count(reading => selection.has(reading))
  claim result.selected.hours + result.rest.hours == readings.size
  claim result.selected.tips
    == readings.sum(reading => if selection.has(reading) and reading.rain == :timed {
      reading.tips
    } else {
      0
    })

  claim result.selected.timed_hours
    == readings.count(reading => selection.has(reading) and reading.rain == :timed)
  claim result.rest.timed_hours
    == readings.count(reading => not selection.has(reading) and reading.rain == :timed)
  claim result.outage_tips
    == readings.sum(reading => if reading.rain == :from_outage { reading.tips } else { 0 })
  claim result.selected.suspect_hours == readings.count(
    reading => selection.has(reading) and reading.speed < 3 and reading.sunlight >= 400
  )

  // With no airfield, there's nothing to compare with.
  claim if readings.all(reading => reading.airfield is none) {
    result.selected.airfield_speed is none and result.selected.suspect_excess is none
  }

  // Every tip is in just one of the three parts.
  claim result.selected.tips + result.rest.tips + result.outage_tips
    == readings.sum(reading => reading.tips)

  var parts = Split {}
  for reading in readings {
    if selection.has(reading) { parts.selected.add(reading) } else { parts.rest.add(reading) }
    parts.outage_tips += reading.outage_tips()
  }

  parts
}

// The mean to the nearest whole number, or none if there's nothing to take the mean of.
pub fn mean(total: Int, count: Int) -> Int? {
  claim (result is none) == (count <= 0)
  claim if result is some(rounded) { 2 * (rounded * count - total).abs() <= count }

  if count <= 0 { none } else { (2 * total + count).floor_div(2 * count) }
}

// The percentage of these hours that were wet.
pub fn chance_of_rain(wet_hours: Int, timed_hours: Int) -> Int? {
  claim (result is none) == (timed_hours < 10)

  if Lens.chance.has_enough(timed_hours) { mean(100 * wet_hours, timed_hours) } else { none }
}

pub fn Summary.wet_percent(self) -> Int? {
  claim (result is none) == (@timed_hours < 10)

  chance_of_rain(@wet_hours, @timed_hours)
}

// The amount of rain, in tips.
pub fn Summary.rainfall(self) -> Int? {
  if Lens.rainfall.has_enough(@timed_hours) { @tips } else { none }
}

// The garden's wind as a share of the airfield's, which a log has in every hour or in none.
pub fn Summary.airfield_percent(self) -> Int? {
  claim (result is none) == (@hours < 10 or (@airfield_speed else 0) <= 0)

  if Lens.shelter.has_enough(@hours) { mean(100 * @speed, try @airfield_speed) } else { none }
}

// The mean temperature in tenths of a degree, leaving out the hours that probably read high.
pub fn Summary.trusted_temperature(self) -> Int? {
  mean(@temperature - @suspect_temperature, @hours - @suspect_hours)
}
