// Invents the station's log: the garden's weather, as a cheap and unreliable logger records it.
import random { Rng }
import ../rules/entries { Airfield, Entry }
import ../rules/readings { calm_below }
import ./garden
import ./weather { Weather }

const millimetres_a_tip = 0.2

// The chances in each hour. The logger is likelier to fail when it's wet.
const outage_chance = 0.0005
const reset_chance = 0.0003
const wet_reset_chance = 0.003

type Instruments {
  vane: Int = 0,
  // Rain that's waiting in the bucket, which isn't full enough to tip.
  in_bucket: F64 = 0.0,
  counter: Size = 0,
}

// The same seed always gives the same log.
pub fn invent_log(seed: Int) -> List<Entry> {
  var rng = random.new(seed)
  eastern_rain = rng.float()
  log_weather(edit rng, weather.invent_weather(edit rng, eastern_rain))
}

fn log_weather(edit rng: Rng, hours: [Weather]) -> List<Entry> {
  var log = List<Entry>(), instruments = Instruments {}, outage_left = 0
  for hour, open in hours {
    if rng.chance(if open.rain > 0.0 { wet_reset_chance } else { reset_chance }) {
      instruments.counter = 0
    }

    // The instruments have their own battery, so they go on measuring while nothing is logged.
    entry = instruments.measure(edit rng, open, hour)
    if outage_left > 0 {
      outage_left -= 1
      continue
    }

    log.push(entry)

    // Each outage ends before the record does, so that there's a reading after it.
    if rng.chance(outage_chance) {
      outage_left = min(outage_hours(edit rng), hours.size - hour - 2)
    }
  }

  log
}

// Most outages last a few hours, and a few last for days.
fn outage_hours(edit rng: Rng) -> Int { 2 + (130.0 * rng.float().powi(3)).to_int_clamped(0, 130) }

fn Instruments.measure(edit self, edit rng: Rng, open: Weather, hour: Size) -> Entry {
  felt = garden.in_the_garden(open, hour)
  speed = whole(felt.speed * (0.9 + 0.2 * rng.float()))
  if speed >= calm_below { @vane = whole(felt.from) % 360 }
  @catch_rain(felt.rain)

  Entry {
    hour: weather.record_start + hour,
    vane: @vane,
    speed,
    temperature: whole(10.0 * (felt.temperature + 0.25 * rng.normal())),
    sunlight: whole(felt.sunlight),
    counter: @counter,
    airfield: Airfield { speed: whole(open.speed), temperature: whole(10.0 * open.temperature) },
  }
}

fn Instruments.catch_rain(edit self, millimetres: F64) {
  @in_bucket += millimetres
  while @in_bucket >= millimetres_a_tip {
    @in_bucket -= millimetres_a_tip
    @counter += 1
  }
}

fn whole(measured: F64) -> Int {
  measured.round().to_int() else panic("a reading isn't a number")
}
