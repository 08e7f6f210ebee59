// What the station logs, line by line.
import ./average { Angle }
import ./calendar { Hour, Minute, Time }

// The airfield down the road is in the open, so it shows what the garden does to the readings.
pub data Airfield { speed: Size = 0, temperature: Int = 0 }

// One line of the log, which belongs to the hour that it's in. The hours of an outage have no line.
pub data Entry {
  hour: Hour,
  minute: Minute = 0,
  vane: Angle = 0,
  speed: Size = 0,       // In km/h.
  temperature: Int = 0,  // In tenths of a degree.
  sunlight: Size = 0,    // In W/m².
  counter: Size = 0,     // The rain bucket's tips since the counter was last at zero.
  airfield: Airfield? = none,
}

pub fn Entry.time(self) -> Time { @hour * 60 + @minute }
