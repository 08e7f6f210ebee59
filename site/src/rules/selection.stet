// Which readings the person has picked out on the three dials.
import ./arc { Arc }
import ./dials { Dial }
import ./readings { Reading, calm_below }

// Calm isn't a direction, so it's a choice of its own and can't be part of an arc.
pub type Wind = any_wind | calm | from(Arc)

// A dial that has no arc lets every reading through.
pub data Selection { wind: Wind = :any_wind, hours: Arc? = none, season: Arc? = none }

pub fn Selection.arc(self, dial: Dial) -> Arc? {
  match dial {
    :direction => if @wind is :from(arc) { arc } else { none }
    :hour => @hours
    :season => @season
  }
}

// The same selection with another arc on one dial, or with that dial cleared.
pub fn Selection.with_arc(self, dial: Dial, arc: Arc?) -> Selection {
  claim result.arc(dial) == arc
  claim every other: Dial { other == dial or result.arc(other) == @arc(other) }

  match dial {
    :direction => Selection {
      ..self,
      wind: if arc is some(swept) { :from(swept) } else { :any_wind },
    }
    :hour => Selection { ..self, hours: arc }
    :season => Selection { ..self, season: arc }
  }
}

pub fn Selection.without(self, dial: Dial) -> Selection { @with_arc(dial, none) }

pub fn Selection.uses(self, dial: Dial) -> Bool { @without(dial) != self }

pub fn Selection.is_everything(self) -> Bool { self == Selection {} }

pub fn Selection.has(self, reading: Reading) -> Bool {
  // No arc of the rose ever takes in a calm reading, not even the whole circle.
  claim if @wind is :from(_) and reading.speed < calm_below { not result }
  claim if @is_everything() { result }

  (@wind != :calm or reading.is_calm())
    and @passes(:direction, reading)
    and @passes(:hour, reading)
    and @passes(:season, reading)
}

fn Selection.passes(self, dial: Dial, reading: Reading) -> Bool {
  arc = @arc(dial) else return true
  dial.slot_of(reading) is some(slot) and arc.has(slot)
}

// An arc over north has just the winds whose bearings lie between its edges.
pub proof fn selects_across_north(first: Int, last: Int, reading: Reading) {
  require 0 <= last < first < 36
  claim Selection { wind: :from(Dial.direction.arc(first, last)) }.has(reading)
    == (reading.direction is some(from) and (from >= first * 10 - 5 or from < last * 10 + 5))
}

// An arc over midnight has just the hours from its first to its last.
pub proof fn selects_across_midnight(first: Int, last: Int, reading: Reading) {
  require 0 <= last < first < 24
  claim Selection { hours: Dial.hour.arc(first, last) }.has(reading)
    == (reading.hour % 24 >= first or reading.hour % 24 <= last)
}
