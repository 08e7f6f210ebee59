// Invents the weather over open ground, somewhere like the middle of England.
import math { tau }
import random { Rng }
import ../rules/calendar { start_of_year }

// An invented record runs from 2024 to 2026. The weather's hours are counted from its first.
pub const record_start = start_of_year(2024)
pub const record_hours = start_of_year(2027) - record_start

// The weather is one spell after another. `from` is in degrees, `speed` is in km/h, `wet` is the
// chance that rain sets in during an hour, and `days` is about how long the spell lasts.
table Spell    | from: F64 | speed: F64 | cloud: F64 | wet: F64 | days: F64 {
  westerly     | 250.0     | 18.0       | 0.6        | 0.012    | 2.5
  front        | 210.0     | 27.0       | 0.95       | 0.17     | 0.7
  showers      | 300.0     | 22.0       | 0.5        | 0.04     | 1.2
  northerly    | 355.0     | 16.0       | 0.4        | 0.012    | 1.8
  southerly    | 165.0     | 13.0       | 0.45       | 0.012    | 1.5
  dry_easterly | 55.0      | 14.0       | 0.25       | 0.002    | 2.0
  wet_easterly | 98.0      | 20.0       | 1.0        | 0.26     | 1.1
  settled      | 270.0     | 3.0        | 0.1        | 0.0      | 3.0
}

// One hour's weather. `rain` is in millimetres and `sunlight` is in W/m².
pub data Weather { from: F64, speed: F64, temperature: F64, sunlight: F64, rain: F64 }

// What the air remembers from one hour to the next. The wind is an arrow that points upwind.
type Air {
  across: F64 = -14.0,
  up: F64 = -5.0,
  cloud: F64 = 0.6,
  warmth: F64 = 0.0,
  rain: F64 = 0.0,
}

// 1 in high summer and -1 in the depth of winter, given the day of the year when it peaks.
pub fn summer(hour: Int, peak_day: F64 = 200.0) -> F64 {
  (tau * (F64(hour) / 24.0 - peak_day) / 365.25).cos()
}

// 1 at `peak_hour` each day, and -1 twelve hours later.
fn daytime(hour: Int, peak_hour: F64) -> F64 {
  (tau * (F64(hour % 24) + 0.5 - peak_hour) / 24.0).cos()
}

// `eastern_rain` is from 0, where rain never comes from the east, to 1, where it often does.
pub fn invent_weather(edit rng: Rng, eastern_rain: F64) -> List<Weather> {
  var hours = List<Weather>(), air = Air {}
  while hours.size < record_hours {
    spell = choose_spell(edit rng, summer(hours.size), eastern_rain)
    from = spell.from + 20.0 * rng.normal()
    length = (spell.days * 24.0 * (0.4 + 1.2 * rng.float())).to_int_clamped(1, 240)
    for hour in hours.size..min(hours.size + length, record_hours) {
      air.drift(edit rng, spell, from, hour)
      air.rain = next_rain(edit rng, air, spell, hour)
      hours.push(air.weather(hour))
    }
  }

  hours
}

fn choose_spell(edit rng: Rng, season: F64, eastern_rain: F64) -> Spell {
  chances = Spell.all.map(spell => match spell {
    :westerly => 4.5
    :front => 3.6 - 0.9 * season
    :showers => 2.0
    :northerly | :southerly => 1.3
    :dry_easterly => 1.3 + 0.6 * season
    :wet_easterly => 2.2 * eastern_rain * (1.0 - 0.85 * season)
    :settled => 1.7 + 0.9 * season
  })

  Spell.all[rng.weighted(chances) else panic("no spell has a chance")]
}

// Eases the air toward what the spell would have, so that one spell blends into the next.
fn Air.drift(edit self, edit rng: Rng, spell: Spell, from: F64, hour: Int) {
  speed = spell.speed * (1.0 - 0.18 * summer(hour))
  @across += 0.2 * (speed * from.to_radians().sin() - @across) + 1.9 * rng.normal()
  @up += 0.2 * (speed * from.to_radians().cos() - @up) + 1.9 * rng.normal()
  @cloud = (@cloud + 0.22 * (spell.cloud - @cloud) + 0.08 * rng.normal()).clamp(0.0, 1.0)

  // North winds are always cold, but east winds and clear skies are only cold in winter.
  brought = -0.2 * @up + summer(hour) * (0.12 * @across + 5.0 * (0.55 - @cloud))
  @warmth += 0.04 * (brought - @warmth) + 0.2 * rng.normal()
}

fn next_rain(edit rng: Rng, air: Air, spell: Spell, hour: Int) -> F64 {
  if air.rain > 0.0 {
    if not rng.chance(0.45 + 0.4 * spell.cloud) { return 0.0 }
    return (0.6 * air.rain + 0.3 * (0.9 * rng.normal()).exp()).clamp(0.05, 14.0)
  }

  // Summer afternoons brew thunderstorms, and the rain from the east is mostly at night.
  if rng.chance(0.022 * max(summer(hour), 0.0) * max(daytime(hour, 16.0), 0.0).powi(3)) {
    return 0.5 + 7.0 * rng.float().powi(2)
  }

  timing = if spell == :wet_easterly { 1.0 + 0.8 * daytime(hour, 23.0) } else { 1.0 }
  if rng.chance(spell.wet * air.cloud * timing) { 0.15 + rng.float() } else { 0.0 }
}

fn Air.weather(self, hour: Int) -> Weather {
  cloud = if @rain > 0.0 { 1.0 } else { @cloud }
  daily_swing = (3.8 + 1.8 * summer(hour, 172.0)) * (1.25 - cloud)
  Weather {
    from: @across.atan2(@up).to_degrees().floor_mod(360.0),
    speed: @across.hypot(@up) * (1.0 + 0.3 * (1.1 - cloud) * daytime(hour, 14.0)),
    temperature: 10.5 + 6.5 * summer(hour) + @warmth + daily_swing * daytime(hour, 15.0),
    sunlight: 1000.0 * sun_height(hour) * (1.0 - 0.85 * cloud * cloud),
    rain: @rain,
  }
}

// The sine of the sun's angle above the horizon at 52° north, or 0 at night.
fn sun_height(hour: Int) -> F64 {
  latitude = 52.0.to_radians()
  tilt = 23.4.to_radians() * summer(hour, 172.0)
  max(latitude.sin() * tilt.sin() + latitude.cos() * tilt.cos() * daytime(hour, 12.0), 0.0)
}
