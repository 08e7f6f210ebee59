// The things that happened in a record, as the logbook lists them. `began` is an hour of the
// calendar.
import fields { Fields }
import ./average { Angle }
import ./counter { CounterStart, falls_in, tips_after_first_line }
import ./entries { Entry }
import ./petals
import ./readings { Reading, read_hours }
import ./selection { Selection }
import ./spans { Span, outage_before, readings_in, spans_where }
import ./storms { Storm, find_storms }
import ./thinning { thin }

pub data StormEvent {
  began: Int,
  hours: Int,
  tips: Int,
  selected_tips: Int,
  // Where its rain came from on average, if that can be said.
  wind: Angle?,
  has_outage: Bool,
  has_reset: Bool,
}

pub StormEvent is Fields

// The tips of a storm that are known to have fallen in a selected hour.
spec fn tips_selected(storm: Storm, readings: [Reading], selection: Selection) -> Int {
  if not (storm.first <= storm.last < readings.size) { return 0 }
  readings[storm.first..storm.last + 1].sum(reading => if selection.is_sure_of_rain(reading) {
    reading.tips
  } else {
    0
  })
}

// Whether the vane saw most of a storm's rain, which it can't do in a calm or an outage.
spec fn is_mostly_seen(during: [Reading]) -> Bool {
  seen = during.sum(hour => if hour.speed >= 3 and hour.rain == :timed { hour.tips } else { 0 })
  2 * seen > during.sum(hour => hour.tips)
}

// The storms that are known to have rained in a selected hour. Each keeps its whole total, however
// little of it is selected.
pub fn storm_events(
  readings: [Reading],
  storms: [Storm],
  selection: Selection,
) -> List<StormEvent> {
  spec listed = storms.filter(storm => tips_selected(storm, readings, selection) > 0)
  claim result.size == listed.size
  claim every i, storm in listed {
    result[i].tips == storm.tips
      and result[i].selected_tips == tips_selected(storm, readings, selection)
  }

  claim every i, storm in listed {
    if storm_event(readings, storm, selection) returns row { result[i] == row }
  }

  // If every storm is listed, so is every tip.
  claim if every storm in storms { tips_selected(storm, readings, selection) > 0 } {
    result.sum(event => event.tips) == storms.sum(storm => storm.tips)
  }

  storms
    .map(storm => storm_event(readings, storm, selection))
    .filter(event => event.selected_tips > 0)
}

fn storm_event(readings: [Reading], storm: Storm, selection: Selection) -> StormEvent {
  claim result.tips == storm.tips
  claim result.selected_tips == tips_selected(storm, readings, selection)
  claim if result.wind is not none { is_mostly_seen(readings[storm.first..storm.last + 1]) }
  claim if wind_of(readings[storm.first..storm.last + 1]) returns wind { result.wind == wind }

  during = readings[storm.first..storm.last + 1]
  StormEvent {
    began: storm.first_hour(readings),
    hours: storm.hours(readings),
    tips: storm.tips,
    selected_tips: during.sum(reading => if selection.has_rain_of(reading) {
      reading.tips
    } else {
      0
    }),
    wind: wind_of(during),
    has_outage: during.any(reading => reading.follows_outage()),
    has_reset: during.any(reading => reading.was_reset),
  }
}

// Rain in a calm or an outage adds no arrow, and what's left mustn't speak for the whole storm.
fn wind_of(during: [Reading]) -> Angle? {
  claim if petals.needle(during, Selection {}, :direction, :rainfall) returns average {
    (result is not none) == (is_mostly_seen(during) and average.has_angle())
  }

  average = petals.needle(during, Selection {}, :direction, :rainfall)
  if 2 * average.weight > during.sum(reading => reading.tips) { average.angle() } else { none }
}

// With nothing left out, the totals that the logbook lists add up to every tip in the record.
pub proof fn the_logbook_has_every_tip(readings: [Reading], selection: Selection) {
  claim if find_storms(readings) returns found {
    if storm_events(readings, found, selection) returns listed {
      if selection.leaves_nothing_out() {
        listed.sum(event => event.tips) == readings.sum(reading => reading.tips)
      }
    }
  }
}

// A real log's storms add up to just the tips after its file's first line, whatever its counter
// began at and whichever lines were dropped.
pub proof fn storms_add_up_from_the_first_line(lines: [Entry]) {
  claim if thin(lines) returns log {
    if read_hours(log, start: :running) returns readings {
      if find_storms(readings) returns found {
        if storm_events(readings, found, Selection {}) returns listed {
          listed.sum(event => event.tips) == tips_after_first_line(lines)
        }
      }
    }
  }

  if thin(lines) returns log {
    if read_hours(log, start: :running) returns readings {
      the_logbook_has_every_tip(readings, Selection {})
    }
  }
}

// A storm's row runs from just after the last logged hour before its rain, which takes in any
// outage, to the end of its last wet hour.
pub proof fn a_row_spans_its_storm(
  log: [Entry],
  start: CounterStart,
  storm: Storm,
  selection: Selection,
) {
  claim if read_hours(log, start: start) returns readings {
    if storm.first <= storm.last < readings.size {
      if storm_event(readings, storm, selection) returns row {
        row.began
            == (if storm.first == 0 { log[0].hour } else { readings[storm.first - 1].hour + 1 })
          and row.began + row.hours == readings[storm.last].hour + 1
      }
    }
  }
}

// A row has a badge for any outage or reset within it, even one that brought no rain. The counter
// can't fall at the log's first line.
pub proof fn a_row_warns_of_its_faults(
  log: [Entry],
  start: CounterStart,
  storm: Storm,
  selection: Selection,
) {
  claim if read_hours(log, start: start) returns readings {
    if storm.first <= storm.last < readings.size {
      if storm_event(readings, storm, selection) returns row {
        row.has_outage == (any at in storm.first..=storm.last {
          at > 0 and readings[at].hour > readings[at - 1].hour + 1
        })
      }
    }
  }

  claim if read_hours(log, start: start) returns readings {
    if storm.first <= storm.last < readings.size {
      if storm_event(readings, storm, selection) returns row {
        row.has_reset == (any at in storm.first..=storm.last { falls_in(log, readings[at].hour) })
      }
    }
  }
}

// A selection changes nothing in a storm's row but its selected rain, not even where it came from.
pub proof fn a_selection_only_picks(readings: [Reading], storm: Storm, selection: Selection) {
  claim if storm_event(readings, storm, Selection {}) returns whole {
    if storm_event(readings, storm, selection) returns picked {
      picked == StormEvent { ..whole, selected_tips: picked.selected_tips }
    }
  }
}

// A run of calm, sunny hours. `peak` is its highest temperature, and `excess` is the most by which
// it was above the airfield's, if there is one.
pub data HotSpell { began: Int, hours: Int, peak: Int, excess: Int? }
pub HotSpell is Fields

pub fn hot_spells(readings: [Reading], selection: Selection) -> List<HotSpell> {
  // The spells have every selected hour that was calm and sunny, and add up to no more than those.
  claim every reading in readings {
    if reading.speed < 3 and reading.sunlight >= 400 and selection.has(reading) {
      any spell in result { spell.began <= reading.hour < spell.began + spell.hours }
    }
  }

  claim result.sum(spell => spell.hours) == readings.count(
    reading => reading.speed < 3 and reading.sunlight >= 400 and selection.has(reading)
  )

  spans_where(readings, reading => reading.is_suspect() and selection.has(reading)).map(span => {
    during = readings_in(readings, span)
    HotSpell {
      began: span.first,
      hours: span.hours,
      peak: during.map(reading => reading.temperature).max() else panic("a spell is empty"),
      excess: during.filter_map(reading => reading.excess_heat()).max(),
    }
  })
}

pub type FaultKind = outage | reset | outage_and_reset

// `tips` is the rain that the first reading after the fault brought with it.
pub data Fault { began: Int, hours: Int, kind: FaultKind, tips: Int }
pub Fault is Fields

// The fault's hours, up to and including the reading that shows what happened.
pub fn Fault.hours_until_known(self) -> Int {
  if @kind == :reset { 1 } else { @hours + 1 }
}

pub fn faults(readings: [Reading]) -> List<Fault> { readings.filter_map(fault_before) }

fn fault_before(reading: Reading) -> Fault? {
  claim (result is none) == (reading.missed == 0 and not reading.was_reset)
  claim if reading.rain == :uncounted { result is none }

  if outage_before(reading) is some(Span { first, hours }) {
    kind: FaultKind = if reading.was_reset { :outage_and_reset } else { :outage }
    return Fault { began: first, hours, kind, tips: reading.tips }
  }

  if not reading.was_reset { return none }
  Fault { began: reading.hour, hours: 1, kind: :reset, tips: reading.tips }
}
