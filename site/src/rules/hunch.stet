// Tests the owner's hunch that east winds bring rain.
import ./arc { Arc }
import ./dials { Dial }
import ./petals { Petal }
import ./readings { Reading }
import ./selection { Selection }
import ./storms { Storm, find_storms }

// A quarter of the compass, by its first and last slots on the wind rose.
pub table Quarter | first: Int | last: Int {
  north           | 32         | 4
  east            | 5          | 13
  south           | 14         | 22
  west            | 23         | 31
}

pub fn Quarter.arc(self) -> Arc { Dial.direction.arc(@first, @last) }

// Every wind belongs to just one quarter.
claim every slot in 0..36 { Quarter.all.count(quarter => quarter.arc().has(slot)) == 1 }

// Rain comes in runs of hours, so it takes a good many before a difference means much.
const fewest_hours_a_side = 50
const fewest_wet_hours = 20

// One storm can have that many, so the wetter side also needs this many storms.
const fewest_storms = 5

pub data Chance { wet: Int = 0, hours: Int = 0 }

pub type Verdict = too_few_hours | too_few_storms | holds | unclear | contradicted

pub data Evidence { east: Chance, others: Chance, east_storms: Int, other_storms: Int }

// Whether it's known to have rained in this hour, at a selected time, with an east wind or else
// with one of the others.
spec fn is_wet_on_side(reading: Reading, selection: Selection, is_east: Bool) -> Bool {
  from = reading.direction else return false
  reading.rain == :timed
    and reading.tips > 0
    and selection.without(:direction).has(reading)
    and (45 <= from < 135) == is_east
}

spec fn storms_on_side(
  readings: [Reading],
  storms: [Storm],
  selection: Selection,
  is_east: Bool,
) -> Int {
  storms.count(storm => {
    storm.first <= storm.last < readings.size
      and readings[storm.first..storm.last + 1].any(
        hour => is_wet_on_side(hour, selection, is_east)
      )
  })
}

// The evidence in the selected hours and season, whatever is chosen on the rose. `storms` are the
// whole record's, so an arc never splits one, and one may count on both sides.
pub fn weigh(readings: [Reading], storms: [Storm], selection: Selection) -> Evidence {
  claim result.east_storms == storms_on_side(readings, storms, selection, true)
  claim result.other_storms == storms_on_side(readings, storms, selection, false)
  claim if petals.petals(readings, selection, :direction, :chance) returns rose {
    if chances(rose) returns sides { (result.east, result.others) == sides }
  }

  (east, others) = chances(petals.petals(readings, selection, :direction, :chance))
  other_winds = Dial.direction.arc(Quarter.south.first, Quarter.north.last)
  Evidence {
    east,
    others,
    east_storms: count_storms(readings, storms, selection.with_arc(:direction, Quarter.east.arc())),
    other_storms: count_storms(readings, storms, selection.with_arc(:direction, other_winds)),
  }
}

// How many storms have a wet hour that's selected.
fn count_storms(readings: [Reading], storms: [Storm], selection: Selection) -> Int {
  storms.count(storm => {
    during = readings[storm.first..storm.last + 1]
    during.any(reading => reading.is_known_wet() and selection.has(reading))
  })
}

// The chance of rain with an east wind, and with any other. `rose` has the wind rose's petals for
// the chance of rain, so calm hours count on neither side.
fn chances(rose: [Petal]) -> (Chance, Chance) {
  // The east is slots 5 to 13, which is 45° to 135°, and every other slot is on the other side.
  claim if rose.size == 36 {
    result.0.wet == rose[5..14].sum(petal => petal.bands.sum())
      and result.0.hours == rose[5..14].sum(petal => petal.base)
  }

  claim result.0.wet + result.1.wet == rose.sum(petal => petal.bands.sum())
  claim result.0.hours + result.1.hours == rose.sum(petal => petal.base)

  var east = Chance {}, others = Chance {}
  for slot, petal in rose {
    invariant east.wet == rose[min(slot, 5)..min(slot, 14)].sum(done => done.bands.sum())
    invariant east.hours == rose[min(slot, 5)..min(slot, 14)].sum(done => done.base)

    edit side = if Quarter.east.arc().has(slot) { east } else { others }
    side.wet += petal.amount()
    side.hours += petal.base
  }

  (east, others)
}

// Whether rain is at least half as likely again.
fn Chance.is_well_above(self, other: Chance) -> Bool {
  2 * @wet * other.hours >= 3 * other.wet * @hours
}

pub fn Evidence.verdict(self) -> Verdict {
  claim (result == :too_few_hours)
    == (@east.hours < 50 or @others.hours < 50 or @east.wet + @others.wet < 20)
  claim if result != :too_few_hours {
    result
      == if 2 * @east.wet * @others.hours >= 3 * @others.wet * @east.hours {
        if @east_storms >= 5 { Verdict.holds } else { Verdict.too_few_storms }
      } else if 2 * @others.wet * @east.hours >= 3 * @east.wet * @others.hours {
        if @other_storms >= 5 { Verdict.contradicted } else { Verdict.too_few_storms }
      } else {
        Verdict.unclear
      }
  }

  // The page never backs the hunch unless east winds were wetter, or denies it unless they were
  // drier.
  claim if result == :holds and min(@east.wet, @others.wet) >= 0 {
    @east.wet * @others.hours > @others.wet * @east.hours
  }

  claim if result == :contradicted and min(@east.wet, @others.wet) >= 0 {
    @east.wet * @others.hours < @others.wet * @east.hours
  }

  if min(@east.hours, @others.hours) < fewest_hours_a_side
      or @east.wet + @others.wet < fewest_wet_hours {
    return :too_few_hours
  }

  if @east.is_well_above(@others) {
    return if @east_storms < fewest_storms { :too_few_storms } else { :holds }
  }

  if not @others.is_well_above(@east) { return :unclear }
  if @other_storms < fewest_storms { :too_few_storms } else { :contradicted }
}

// The hunch is never backed or denied on fewer than five storms from the wetter side.
pub proof fn a_few_storms_decide_nothing(readings: [Reading], selection: Selection) {
  claim if find_storms(readings) returns storms {
    if weigh(readings, storms, selection) returns evidence {
      match evidence.verdict() {
        :holds => storms_on_side(readings, storms, selection, true) >= 5
        :contradicted => storms_on_side(readings, storms, selection, false) >= 5
        else => true
      }
    }
  }
}

// The quarter whose winds brought the most rain, given the rose's petals for rainfall.
pub fn wettest_quarter(rose: [Petal]) -> Quarter? {
  wettest = try Quarter.all.max_by(quarter => rain_from(rose, quarter))
  if rain_from(rose, wettest) > 0 { wettest } else { none }
}

pub fn rain_from(rose: [Petal], quarter: Quarter) -> Int {
  var tips = 0
  for slot, petal in rose {
    if quarter.arc().has(slot) { tips += petal.amount() }
  }

  tips
}
