// Averages of things that go round. Each angle is an arrow of the same length, the arrows are laid
// end to end, and the average is where they lead. So 350° and 10° average to 0°, and not to 180°.

// Whole degrees, clockwise from the top.
pub type Angle = Int where 0 <= it < 360

// Arrows are measured in whole numbers, so that opposite ones cancel exactly.
const arrow_length = 1000

const half_turn_of_sines: List<Int> = List.filled_by(
  180,
  degrees => (F64(degrees).to_radians().sin() * F64(arrow_length)).to_int_clamped(0, arrow_length),
)

fn sine(angle: Angle) -> Int {
  if angle < 180 { half_turn_of_sines[angle] } else { -half_turn_of_sines[angle - 180] }
}

fn cosine(angle: Angle) -> Int {
  sine(if angle < 270 { angle + 90 } else { angle - 270 })
}

// Where the arrows so far lead, and how many there were.
pub type Average { across: Int = 0, up: Int = 0, pub readonly weight: Int = 0 }

pub fn Average.new() -> Average { Average {} }

// Adds `weight` arrows that point at `angle`.
pub fn Average.add(edit self, angle: Angle, weight: Size = 1) {
  @across += weight * sine(angle)
  @up += weight * cosine(angle)
  @weight += weight
}

// How well the angles agree, from 0 if they cancel out to 1 if they're all the same.
pub fn Average.agreement(self) -> F64 {
  if @weight == 0 { return 0.0 }
  F64(@across).hypot(F64(@up)) / F64(@weight * arrow_length)
}

// Whether the arrows get more than half as far as they would if they all agreed.
fn Average.is_confident(self) -> Bool {
  reach = @weight * arrow_length
  4 * (@across * @across + @up * @up) > reach * reach
}

// The average angle, or none if the angles disagree too much for it to mean anything.
pub fn Average.angle(self) -> Angle? {
  claim (result is none) == not @is_confident()

  if not @is_confident() { return none }
  F64(@across).atan2(F64(@up)).to_degrees().round().to_int_clamped(-180, 180).floor_mod(360)
}

// However many winds there are, there's no average if each is met by as much from the opposite
// side.
// The page never calls this. It's here so that the rule is proved of the code that the page uses.
fn average_with_opposites(winds: [(Angle, Size)]) -> Angle? {
  claim result is none

  var average = Average()
  for (angle, weight) in winds {
    invariant average.across == 0 and average.up == 0

    average.add(angle, weight)
    average.add((angle + 180) % 360, weight)
  }

  average.angle()
}
