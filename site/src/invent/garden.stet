// What the garden does to the weather before the instruments can measure it.
import ./weather { Weather, summer }

// Where each obstacle is from the mast, and how far to either side it's felt, in degrees.
pub table Obstacle | bearing: F64 | spread: F64 {
  house            | 315.0        | 26.0
  oak              | 165.0        | 19.0
}

// Hedges and lawns slow every wind to this share of its speed in the open.
const open_share = 0.84

pub fn in_the_garden(open: Weather, hour: Int) -> Weather {
  speed = open.speed * share_of_wind(open.from, hour)
  sunlight = open.sunlight * share_of_sun(hour)
  Weather { ..open, speed, sunlight, temperature: open.temperature + false_heat(sunlight, speed) }
}

// From 0 while the oak is bare to 1 while it's in full leaf.
fn leaves(hour: Int) -> F64 { (0.6 + 2.0 * summer(hour, 210.0)).clamp(0.0, 1.0) }

fn share_of_wind(from: F64, hour: Int) -> F64 {
  open_share * (1.0 - 0.68 * Obstacle.house.cover(from))
    * (1.0 - (0.18 + 0.52 * leaves(hour)) * Obstacle.oak.cover(from))
}

// 1 for a wind that comes straight over the obstacle, falling to 0 for one that's well clear of it.
fn Obstacle.cover(self, from: F64) -> F64 {
  off = (from - @bearing + 180.0).floor_mod(360.0) - 180.0
  (-(off / @spread).powi(4)).exp()
}

// The sun passes behind the oak between ten and eleven.
fn share_of_sun(hour: Int) -> F64 {
  if hour % 24 == 10 { 0.8 - 0.55 * leaves(hour) } else { 1.0 }
}

// The sun heats the thermometer's shield, and only moving air carries that heat away.
fn false_heat(sunlight: F64, speed: F64) -> F64 {
  0.0048 * sunlight / (1.0 + (speed / 3.8).powi(2))
}
