// The parts of a dial that only show things: its labels, its scale and its petals.
import ../rules/arc { Arc, step }
import ../rules/average { Angle }
import ../rules/dials { Dial }
import ../rules/lens { Lens, band_count }
import ../rules/petals { Petal }
import ./layout { hub_radius, label_radius, petal_radius, rim_radius, start_of }
import ./lenses
import ./shapes { Point }
import ./words

fn labels(dial: Dial) -> List<(F64, Text)> {
  match dial {
    :direction => List.filled_by(8, i => (F64(i * 45), words.compass_point(i * 45)))
    :hour => List.filled_by(8, i => (F64(i * 45), (i * 3).zero_pad(2)))
    :season => List.filled_by(12, i => (F64(i * 30 + 15), words.month(i + 1)))
  }
}

pub view Rim(dial: Dial) {
  live ticks = List.filled_by(dial.slots, slot => {
    shapes.spoke(start_of(dial, slot), rim_radius - 4.0, rim_radius + 4.0)
  })

  <circle class="rim" r={rim_radius}/>
  <path class="ticks" d={@ticks.join(" ")}/>
  for (degrees, label) in labels(dial) key label {
    place = shapes.point(degrees, label_radius)
    <text class="label" x={place.x} y={place.y}>{label}</text>
  }
}

// How far from the centre a value is drawn, on a scale that ends at `most`.
pub fn radius_of(value: F64, most: F64) -> F64 {
  hub_radius + (petal_radius - hub_radius) * value / most
}

pub view Rings() {
  <circle class="ring" r={radius_of(0.5, 1.0)}/>
  <circle class="ring" r={petal_radius}/>
}

pub view Scale(lens: Lens, most: F64) {
  for i, value in [most / 2.0, most] key i {
    <text class="scale" y={9.0 - radius_of(value, most)}>{lenses.with_unit(lens, value)}</text>
  }
}

// The degrees that a petal leaves free on each side of its slot.
const petal_margin = 0.5

// Each band is a wedge from the centre, which the next band and the hub cover in part. It's drawn
// at full size and scaled down, so that the style sheet can animate it.
pub view PetalShape(dial: Dial, slot: Int, petal: Petal, lens: Lens, most: F64, ...g) {
  live wedge = shapes.wedge(
    start_of(dial, slot) + petal_margin,
    start_of(dial, slot + 1) - petal_margin,
    petal_radius,
  )

  <g class="petal" data-slot={slot} ...>
    for band in 0..band_count {
      value = lenses.measure(lens, petal, lowest: band) else 0.0
      size = (radius_of(value, most) / petal_radius).round_to(4)
      <path class="band-{band}" d={@wedge} transform="scale({size})"/>
    }
    // A petal that's missing for want of hours mustn't be taken for one that reads zero.
    if petal.value(lens) is none {
      place = shapes.point(layout.middle_of(dial, slot), radius_of(0.5, 1.0))
      <circle class="unknown" cx={place.x} cy={place.y} r="2.5"/>
    }
  </g>
}

// The chosen arc, with a handle at each end.
pub view Brush(dial: Dial, arc: Arc) {
  live from = start_of(dial, arc.first)
  live to = start_of(dial, arc.first + arc.length)

  <g class="brush">
    <path class="beam" d={shapes.wedge(@from, @to, rim_radius)}/>
    <path class="arc" d={shapes.curve(@from, @to, rim_radius)}/>
    for i, degrees in [@from, @to] key i {
      place = shapes.point(degrees, rim_radius)
      <circle class="handle" cx={place.x} cy={place.y} r="9"/>
    }
  </g>
}

// The corners of a line through a value for the middle of each slot, in pieces if some have none.
// Beside a gap, a piece goes on to its petal's edge, so that even a lone petal's can be seen.
fn outline_pieces(dial: Dial, values: [F64?], most: F64) -> List<List<Point>> {
  // Starting at a gap keeps a piece whole across the top. With no gap, the line closes on itself.
  first = values.find(none) else 0
  var pieces = List<List<Point>>(), piece = List<Point>()
  for steps in 0..=dial.slots {
    slot = step(first, steps, dial.slots)
    radius = radius_of(values[slot] else continue, most)
    if values[step(slot, -1, dial.slots)] is none {
      piece.push(shapes.point(start_of(dial, slot) + petal_margin, radius))
    }

    piece.push(shapes.point(layout.middle_of(dial, slot), radius))
    if values[step(slot, 1, dial.slots)] is none {
      piece.push(shapes.point(start_of(dial, slot + 1) - petal_margin, radius))
      pieces.push(replace(edit piece, []))
    }
  }

  if piece.is_empty() { pieces } else { [piece] }
}

pub view Outline(dial: Dial, values: List<F64?>, most: F64) {
  for i, piece in outline_pieces(dial, values, most) key i {
    <polyline class="usual" points={piece.map(place => "{place.x},{place.y}").join(" ")}/>
  }
}

pub view Needle(dial: Dial, angle: Angle) {
  // An hour's angle is where it begins, but its reading covers all of it.
  live degrees = F64(angle) + if dial == :hour { 7.5 } else { 0.0 }

  <g class="needle" transform="rotate({@degrees})">
    <line y1={-hub_radius} y2={-petal_radius}/>
    <path d="M 0 {-rim_radius + 5.0} l 5 13 h -10 Z"/>
  </g>
}
