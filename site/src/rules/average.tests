fn average_of(angles: [Angle]) -> Angle? {
  var average = Average()
  for angle in angles { average.add(angle) }
  average.angle()
}

test average_of {
  [350, 10]      => 0
  [340, 350, 0]  => 350
  [355, 25]      => 10
  [80, 100]      => 90
  [170, 190]     => 180
  [260, 280]     => 270
  []             => none
  [90, 270]      => none
  [0, 120, 240]  => none
  [80, 100, 265] => none
}

test "one angle is its own average" {
  for angle in 0..360 { expect average_of([angle]) == angle }
}

test "two nearby angles average to the one between them, wherever they are" {
  for angle in 0..360 {
    expect average_of([(angle + 320) % 360, (angle + 40) % 360]) == angle
  }
}

test "a wind has to outnumber its opposite by more than three to one" {
  for angle in 0..360 {
    opposite = (angle + 180) % 360
    expect average_of([angle, angle, angle, opposite]) is none
    expect average_of([angle, angle, angle, angle, opposite]) == angle
  }
}

test "a weight counts as that many angles" {
  var average = Average()
  average.add(0, weight: 3)
  average.add(90, weight: 4)
  expect average.angle() == 53
  expect (average.across, average.up, average.weight) == (4 * arrow_length, 3 * arrow_length, 7)
}

type Weight = Int where 0 <= it <= 100

// Generated angles seldom agree, so these are spread to one side of `from`.
test "an average is where exact arrows would lead" (from: Angle, winds: List<(Angle, Weight)>) {
  var average = Average(), east = 0.0, north = 0.0
  for (offset, weight) in winds {
    angle = (from + offset * 2 / 3) % 360
    average.add(angle, weight)
    east += F64(weight) * F64(angle).to_radians().sin()
    north += F64(weight) * F64(angle).to_radians().cos()
  }

  // An arrow's parts are cut to thousandths, which moves a confident average by under 0.2°.
  agreement = east.hypot(north) / F64(max(average.weight, 1))
  if average.angle() is some(angle) {
    off = (east.atan2(north).to_degrees() - F64(angle) + 180.0).floor_mod(360.0) - 180.0
    expect agreement > 0.498 and off.abs() < 0.7
  } else {
    expect agreement < 0.502
  }
}
