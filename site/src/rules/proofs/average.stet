// The geometry behind the rules about averages.
part of average

// An arrow that's up to half a turn clockwise of another is on its clockwise side, and one that's
// less than 60° from it goes more than half as far that way.
fn lie_as_they_should(one: Angle, other: Angle) -> Bool {
  degrees = (other - one).floor_mod(360)
  (degrees > 180 or sine(other) * cosine(one) - cosine(other) * sine(one) >= 0)
    and (60 <= degrees <= 300 or sine(other) * sine(one) + cosine(other) * cosine(one) > 500_000)
}

// There are too many pairs for the prover, so the compiler tries them all as it makes the constant.
type CheckedAngles = List<Angle>
  where it.size == 360 and it.all(one => it.all(other => lie_as_they_should(one, other)))

const checked_angles: CheckedAngles = List.filled_by(360, angle => angle)

proof fn any_two_arrows(one: Angle, other: Angle) {
  claim lie_as_they_should(one, other)

  prove checked_angles[one] == one and checked_angles[other] == other
}

proof fn is_no_longer_than_1000(angle: Angle) {
  claim sine(angle) * sine(angle) + cosine(angle) * cosine(angle) <= 1_000_000
}

proof fn products_keep_order(a: Int, b: Int, c: Int, d: Int) {
  require 0 <= a <= b, 0 <= c <= d
  claim a * c <= b * d
}

proof fn roots_keep_order(a: Int, b: Int) {
  require b >= 0, a * a <= b * b
  claim a <= b
}

proof fn cauchy_schwarz(x: Int, y: Int, p: Int, q: Int) {
  claim (x * p + y * q) * (x * p + y * q) <= (x * x + y * y) * (p * p + q * q)

  // The two sides differ by this square.
  prove (x * q - y * p) * (x * q - y * p) >= 0
}

spec fn is_within(x: Int, y: Int, reach: Int) -> Bool {
  reach >= 0 and x * x + y * y <= reach * reach
}

proof fn triangle_inequality(x: Int, y: Int, r: Int, p: Int, q: Int, s: Int) {
  require is_within(x, y, r), is_within(p, q, s)
  claim is_within(x + p, y + q, r + s)

  cauchy_schwarz(x, y, p, q)
  products_keep_order(x * x + y * y, r * r, p * p + q * q, s * s)
  roots_keep_order(x * p + y * q, r * s)
}

spec fn across_of(arrows: [Arrow]) -> Int { arrows.sum(arrow => arrow.weight * sine(arrow.angle)) }
spec fn up_of(arrows: [Arrow]) -> Int { arrows.sum(arrow => arrow.weight * cosine(arrow.angle)) }

// If each arrow goes at least so far toward (x, y), then so do all of them together.
proof fn go_together(arrows: [Arrow], x: Int, y: Int, least: Int) {
  require every arrow in arrows {
    arrow.weight == 0 or sine(arrow.angle) * x + cosine(arrow.angle) * y >= least
  }

  claim across_of(arrows) * x + up_of(arrows) * y >= least * arrows.sum(arrow => arrow.weight)

  if arrows.last() is some(last) {
    spec rest = arrows[..arrows.size - 1]
    go_together(rest, x, y, least)
    prove last.weight * (sine(last.angle) * x + cosine(last.angle) * y - least) >= 0
  }
}

proof fn stays_inside(arrows: [Arrow], from: Angle, width: Int) {
  require 0 <= width <= 118, are_inside(arrows, from, width)

  spec middle = (from + width / 2).floor_mod(360)
  spec to = (from + width).floor_mod(360)
  claim across_of(arrows) * cosine(from) - up_of(arrows) * sine(from) >= 0
  claim across_of(arrows) * cosine(to) - up_of(arrows) * sine(to) <= 0
  claim across_of(arrows) * sine(middle) + up_of(arrows) * cosine(middle)
    >= 500_001 * arrows.sum(arrow => arrow.weight)

  // Each arrow is clockwise of the arc's start, anticlockwise of its end, and near its middle.
  prove every arrow in arrows {
    lie_as_they_should(from, arrow.angle)
      and lie_as_they_should(arrow.angle, to)
      and lie_as_they_should(middle, arrow.angle)
  } by {
    any_two_arrows(from, arrow.angle)
  }

  go_together(arrows, cosine(from), -sine(from), 0)
  go_together(arrows, -cosine(to), sine(to), 0)
  go_together(arrows, sine(middle), cosine(middle), 500_001)
}

// Whatever goes more than 500 for each arrow in one direction is more than 500 long for each.
proof fn is_long_enough(x: Int, y: Int, weight: Int, p: Int, q: Int) {
  require weight > 0, p * p + q * q <= 1_000_000, x * p + y * q >= 500_001 * weight
  claim 4 * (x * x + y * y) > (1000 * weight) * (1000 * weight)

  cauchy_schwarz(x, y, p, q)
  products_keep_order(x * x + y * y, x * x + y * y, p * p + q * q, 1_000_000)
}

// Where the arrows lead, counting only those at the first `count` angles and at their opposites.
spec fn across_below(arrows: [Arrow], count: Int) -> Int {
  arrows.sum(arrow => if arrow.angle % 180 < count { arrow.weight * sine(arrow.angle) } else { 0 })
}

spec fn up_below(arrows: [Arrow], count: Int) -> Int {
  arrows.sum(arrow => if arrow.angle % 180 < count {
    arrow.weight * cosine(arrow.angle)
  } else {
    0
  })
}

proof fn only_the_surplus_counts(arrows: [Arrow], angle: Angle) {
  require angle < 180
  claim across_below(arrows, angle + 1)
    == across_below(arrows, angle) + surplus(arrows, angle) * sine(angle)
  claim up_below(arrows, angle + 1)
    == up_below(arrows, angle) + surplus(arrows, angle) * cosine(angle)

  if arrows.size > 0 { only_the_surplus_counts(arrows[..arrows.size - 1], angle) }
}

proof fn reaches_no_further(arrows: [Arrow], count: Int) {
  require 0 <= count <= 180
  claim is_within(
    across_below(arrows, count),
    up_below(arrows, count),
    1000 * range_list(0, count).sum(angle => surplus(arrows, angle).abs()),
  )

  if count > 0 {
    spec angle = count - 1
    spec left = surplus(arrows, angle)
    reaches_no_further(arrows, angle)
    only_the_surplus_counts(arrows, angle)
    is_no_longer_than_1000(angle)
    triangle_inequality(
      across_below(arrows, angle),
      up_below(arrows, angle),
      1000 * range_list(0, angle).sum(below => surplus(arrows, below).abs()),
      left * sine(angle),
      left * cosine(angle),
      1000 * left.abs(),
    )
  }
}
