// What each lens is called, and how its numbers read.
import ../rules/lens { Band, Lens }
import ../rules/petals { Petal }
import ./words

pub table title(lens: Lens) -> Str {
  :chance   => "Chance of rain"
  :rainfall => "Rainfall"
  :wind     => "Wind"
  :shelter  => "Shelter"
  :heat     => "False heat"
}

pub table explanation(lens: Lens) -> Str {
  :chance   => "A petal is the share of its hours that had rain."
  :rainfall => "A petal is the rain that fell in its hours."
  :wind     => "A petal is its number of hours, by wind speed."
  :shelter  => "A petal is the garden’s wind as a share of the nearby airfield’s. Dents are obstacles."
  :heat     => "A petal is the share of its hours that read 1 °C or more above the nearby airfield."
}

// What the needles average.
pub table subject(lens: Lens) -> Str {
  :chance   => "the wet hours"
  :rainfall => "the rain"
  :wind     => "these hours"
  :shelter  => "the wind"
  :heat     => "the high readings"
}

// The bands that a lens uses, with their names.
pub fn bands(lens: Lens) -> List<(Band, Text)> {
  match lens {
    :chance | :rainfall => [(1, "Under 1 mm/h"), (2, "1–2 mm/h"), (3, "2 mm/h or more")]
    :wind => [(0, "Calm"), (1, "3–11 km/h"), (2, "12–19 km/h"), (3, "20 km/h or more")]
    :shelter => [(1, "Wind that reaches the mast")]
    :heat => [(1, "1–2 °C high"), (2, "2–3 °C high"), (3, "3 °C or more")]
  }
}

// A petal's value in the unit that's shown, which for rainfall is millimetres and not tips.
pub fn measure(lens: Lens, petal: Petal, lowest: Band = 0) -> F64? {
  value = try petal.value(lens, lowest: lowest)
  if lens == :rainfall { value / 5.0 } else { value }
}

pub fn with_unit(lens: Lens, value: F64) -> Text {
  whole = value.round().to_int_clamped().with_commas()
  match lens {
    :chance | :shelter | :heat => "{whole}%"
    :rainfall => "{whole} mm"
    :wind => "{whole} h"
  }
}

pub fn reading(lens: Lens, petal: Petal) -> Text {
  with_unit(lens, measure(lens, petal) else return "–")
}

// Whether a petal that's chosen alone is read out. An empty one is only if the lens gives totals
// and can't give its own, which would otherwise be taken for zero.
pub fn has_readout(lens: Lens, petal: Petal) -> Bool {
  petal.hours > 0 or not (lens.is_share() or lens.has_enough(petal.hours))
}

pub fn describe(lens: Lens, petal: Petal) -> Text {
  hours = words.count(petal.hours, "hour")
  if measure(lens, petal) is none { return "{hours}, too little to tell" }
  match lens {
    :chance => "wet in {reading(lens, petal)} of {hours}"
    :rainfall => "{words.millimetres(petal.amount())} in {hours}"
    :wind => hours
    :shelter => "{reading(lens, petal)} of the airfield’s wind"
    :heat => "high in {reading(lens, petal)} of {hours}"
  }
}
