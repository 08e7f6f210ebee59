fn slots_of(arc: Arc) -> List<Int> {
  var found = List<Int>()
  for slot in 0..arc.slots {
    if arc.has(slot) { found.push(slot) }
  }

  found
}

test "an arc can run across the top" {
  expect slots_of(Arc.between(22, 1, 24)) == [0, 1, 22, 23]
  expect slots_of(Arc.between(3, 5, 24)) == [3, 4, 5]
}

test "one slot and the whole circle are different arcs" {
  expect slots_of(Arc.between(2, 2, 4)) == [2]
  expect slots_of(Arc.between(2, 1, 4)) == [0, 1, 2, 3]
}

test "an arc turns past the top in either direction" {
  expect Arc.between(21, 23, 24).turned(2) == Arc.between(23, 1, 24)
  expect Arc.between(0, 2, 24).turned(-49) == Arc.between(23, 1, 24)
}

test "stretching stops at one slot and at the whole circle" {
  expect Arc.between(22, 23, 24).stretched(1) == Arc.between(22, 0, 24)
  expect Arc.between(22, 23, 24).stretched(-5) == Arc.between(22, 22, 24)
  expect Arc.between(22, 23, 24).stretched(99) == Arc.between(22, 21, 24)
}

test shortest_way {
  23, 1, 24 => 2
  1, 23, 24 => -2
  4, 9, 24  => 5
  7, 7, 24  => 0
}
