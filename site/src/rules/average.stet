// Averages of things that go round. Each angle is an arrow of the same length, the arrows are laid
// end to end, and the average is where they lead. So 350° and 10° average to 0°, and not to 180°.
part proofs/average

// Whole degrees, clockwise from the top.
pub type Angle = Int where 0 <= it < 360

// Arrows are measured in whole numbers, so that opposite ones cancel exactly.
const arrow_length = 1000

const half_turn_of_sines: List<Int> = List.filled_by(
  180,
  degrees => (F64(degrees).to_radians().sin() * F64(arrow_length)).to_int_clamped(0, arrow_length),
)

fn sine(angle: Angle) -> Int {
  if angle < 180 { half_turn_of_sines[angle] } else { -half_turn_of_sines[angle - 180] }
}

fn cosine(angle: Angle) -> Int {
  sine(if angle < 270 { angle + 90 } else { angle - 270 })
}

// Where the arrows so far lead, and how many there were. `count` is how many angles added any.
pub type Average {
  across: Int = 0,
  up: Int = 0,
  pub readonly weight: Int = 0,
  pub readonly count: Int = 0,
}

pub fn Average.new() -> Average { Average {} }

// Adds `weight` arrows that point at `angle`.
pub fn Average.add(edit self, angle: Angle, weight: Size = 1) {
  @across += weight * sine(angle)
  @up += weight * cosine(angle)
  @weight += weight
  if weight > 0 { @count += 1 }
}

// Whether the arrows get more than half as far as they would if they all agreed.
fn Average.is_confident(self) -> Bool {
  // A few million tips are enough for these squares to outgrow an Int.
  (across, up, reach) = (i128(@across), i128(@up), i128(@weight * arrow_length))
  4 * (across * across + up * up) > reach * reach
}

// `weight` arrows that point at `angle`, as the claims see them.
pub data Arrow { angle: Angle, weight: Size }

pub spec fn Average.is_sum_of(self, arrows: [Arrow]) -> Bool {
  @across == arrows.sum(arrow => arrow.weight * sine(arrow.angle))
    and @up == arrows.sum(arrow => arrow.weight * cosine(arrow.angle))
    and @weight == arrows.sum(arrow => arrow.weight)
    and @count == arrows.count(arrow => arrow.weight > 0)
}

// Whether `angle()` gives an average at all.
pub spec fn Average.has_angle(self) -> Bool {
  4 * (@across * @across + @up * @up) > (1000 * @weight) * (1000 * @weight)
}

// Whether the arrows lead into the arc that runs `width` degrees clockwise from `from`.
pub spec fn Average.leads_into(self, from: Angle, width: Int) -> Bool {
  (middle, to) = ((from + width / 2).floor_mod(360), (from + width).floor_mod(360))
  @across * cosine(from) - @up * sine(from) >= 0
    and @across * cosine(to) - @up * sine(to) <= 0
    and @across * sine(middle) + @up * cosine(middle) > 0
}

// The average angle, or none if the angles disagree too much for it to mean anything.
pub fn Average.angle(self) -> Angle? {
  claim (result is none) == not @has_angle()

  // The prover can't follow atan2, so turning the arrows' end into degrees is only tested.
  tested claim if result is some(angle) { @leads_into((angle + 359) % 360, 2) }

  if not @is_confident() { return none }
  F64(@across).atan2(F64(@up)).to_degrees().round().to_int_clamped(-180, 180).floor_mod(360)
}

pub proof fn weightless_arrows_add_nothing(arrows: [Arrow]) {
  claim every average: Average {
    average.is_sum_of(arrows) == average.is_sum_of(arrows.filter(arrow => arrow.weight > 0))
  }

  filter_sum(arrows, arrow => arrow.weight > 0, arrow => arrow.weight * sine(arrow.angle))
  filter_sum(arrows, arrow => arrow.weight > 0, arrow => arrow.weight * cosine(arrow.angle))
  filter_sum(arrows, arrow => arrow.weight > 0, arrow => arrow.weight)
}

// How much more weight there is at an angle than straight across from it.
pub spec fn surplus(arrows: [Arrow], angle: Int) -> Int {
  arrows.sum(arrow => if arrow.angle == angle {
    arrow.weight
  } else if arrow.angle == angle + 180 {
    -arrow.weight
  } else {
    0
  })
}

// The weight that's left once each arrow has been paired off with an opposite one, if it can be.
pub spec fn unopposed(arrows: [Arrow]) -> Int {
  range_list(0, 180).sum(angle => surplus(arrows, angle).abs())
}

// There's no average if half of the weight or more cancels out, in whatever order it was added.
pub proof fn opposites_give_no_average(average: Average, arrows: [Arrow]) {
  require average.is_sum_of(arrows), 2 * unopposed(arrows) <= average.weight
  claim not average.has_angle()

  reaches_no_further(arrows, 180)
}

pub spec fn are_inside(arrows: [Arrow], from: Angle, width: Int) -> Bool {
  every arrow in arrows {
    arrow.weight == 0 or (arrow.angle - from).floor_mod(360) <= width
  }
}

// Angles that are all in one arc of up to 118° have an average, and it's in that arc, even if the
// arc runs across the top.
pub proof fn neighbours_average_between_them(
  average: Average,
  arrows: [Arrow],
  from: Angle,
  width: Int,
) {
  require average.is_sum_of(arrows), average.weight > 0
  require 0 <= width <= 118, are_inside(arrows, from, width)
  claim average.has_angle() and average.leads_into(from, width)

  stays_inside(arrows, from, width)
  spec middle = (from + width / 2).floor_mod(360)
  is_no_longer_than_1000(middle)
  is_long_enough(average.across, average.up, average.weight, sine(middle), cosine(middle))
}
