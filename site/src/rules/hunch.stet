// Tests the owner's hunch that east winds bring rain.
import ./arc { Arc }
import ./dials { Dial }
import ./petals { Petal }
import ./readings { Reading }
import ./selection { Selection }
import ./storms { Storm }

// A quarter of the compass, by its first and last slots on the wind rose.
pub table Quarter | first: Int | last: Int {
  north           | 32         | 4
  east            | 5          | 13
  south           | 14         | 22
  west            | 23         | 31
}

pub fn Quarter.arc(self) -> Arc { Dial.direction.arc(@first, @last) }

// Every wind belongs to just one quarter.
claim every slot in 0..36 { Quarter.all.count(quarter => quarter.arc().has(slot)) == 1 }

// Rain comes in runs of hours, so it takes a good many before a difference means much.
const fewest_hours = 50
const fewest_wet_hours = 20

pub data Chance { wet: Int = 0, hours: Int = 0 }

pub type Verdict = too_few_hours | holds | unclear | contradicted

pub data Evidence { east: Chance, others: Chance }

// `rose` has the wind rose's petals for the chance of rain, so calm hours count on neither side.
pub fn weigh(rose: [Petal]) -> Evidence {
  // The east is slots 5 to 13, which is 45° to 135°, and every other slot is on the other side.
  claim if rose.size == 36 {
    result.east.wet == rose[5..14].sum(petal => petal.bands.sum())
      and result.east.hours == rose[5..14].sum(petal => petal.base)
  }

  claim result.east.wet + result.others.wet == rose.sum(petal => petal.bands.sum())
  claim result.east.hours + result.others.hours == rose.sum(petal => petal.base)

  var east = Chance {}, others = Chance {}
  for slot, petal in rose {
    invariant east.wet == rose[min(slot, 5)..min(slot, 14)].sum(done => done.bands.sum())
    invariant east.hours == rose[min(slot, 5)..min(slot, 14)].sum(done => done.base)

    edit side = if Quarter.east.arc().has(slot) { east } else { others }
    side.wet += petal.amount()
    side.hours += petal.base
  }

  Evidence { east, others }
}

// Whether rain is at least half as likely again.
fn Chance.is_well_above(self, other: Chance) -> Bool {
  2 * @wet * other.hours >= 3 * other.wet * @hours
}

pub fn Evidence.verdict(self) -> Verdict {
  claim (result == :too_few_hours)
    == (@east.hours < 50 or @others.hours < 50 or @east.wet + @others.wet < 20)
  claim if result != :too_few_hours {
    (result == :holds) == (2 * @east.wet * @others.hours >= 3 * @others.wet * @east.hours)
  }

  // The page never backs the hunch unless east winds were wetter, or denies it unless they were
  // drier.
  claim if result == :holds and min(@east.wet, @others.wet) >= 0 {
    @east.wet * @others.hours > @others.wet * @east.hours
  }

  claim if result == :contradicted and min(@east.wet, @others.wet) >= 0 {
    @east.wet * @others.hours < @others.wet * @east.hours
  }

  if min(@east.hours, @others.hours) < fewest_hours or @east.wet + @others.wet < fewest_wet_hours {
    return :too_few_hours
  }

  if @east.is_well_above(@others) { return :holds }
  if @others.is_well_above(@east) { :contradicted } else { :unclear }
}

// Whether it's known to have rained in this hour, at a selected time, with an east wind or else
// with one of the others.
spec fn is_wet_on_side(reading: Reading, selection: Selection, is_east: Bool) -> Bool {
  from = reading.direction else return false
  reading.missed == 0
    and reading.tips > 0
    and selection.without(:direction).has(reading)
    and (45 <= from < 135) == is_east
}

spec fn storms_on_side(
  readings: [Reading],
  storms: [Storm],
  selection: Selection,
  is_east: Bool,
) -> Int {
  storms.count(storm => {
    storm.first <= storm.last < readings.size
      and readings[storm.first..storm.last + 1].any(
        hour => is_wet_on_side(hour, selection, is_east)
      )
  })
}

// The hunch is never backed or denied on fewer than five storms from the wetter side.
pub proof fn a_few_storms_decide_nothing(readings: [Reading], selection: Selection) {
  claim if storms.find_storms(readings) returns found {
    if petals.petals(readings, selection, :direction, :chance) returns rose {
      if weigh(rose) returns evidence {
        match evidence.verdict() {
          :holds => storms_on_side(readings, found, selection, true) >= 5
          :contradicted => storms_on_side(readings, found, selection, false) >= 5
          else => true
        }
      }
    }
  }
}

// The quarter whose winds brought the most rain, given the rose's petals for rainfall.
pub fn wettest_quarter(rose: [Petal]) -> Quarter? {
  wettest = try Quarter.all.max_by(quarter => rain_from(rose, quarter))
  if rain_from(rose, wettest) > 0 { wettest } else { none }
}

pub fn rain_from(rose: [Petal], quarter: Quarter) -> Int {
  var tips = 0
  for slot, petal in rose {
    if quarter.arc().has(slot) { tips += petal.amount() }
  }

  tips
}
