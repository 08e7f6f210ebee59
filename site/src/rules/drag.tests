fn dragged(take drag: Drag, path: [Int]) -> Arc {
  for slot in path { drag.move_to(slot) }
  drag.arc()
}

test "a sweep takes the way round that the pointer took" {
  expect dragged(Drag.sweep(22, 24), [23, 2]) == Arc.between(22, 2, 24)
  expect dragged(Drag.sweep(2, 24), [0, 22]) == Arc.between(22, 2, 24)
  expect dragged(Drag.sweep(22, 24), [15, 8, 2]) == Arc.between(2, 22, 24)
}

test "a sweep that turns back shrinks, and then grows on the other side" {
  expect dragged(Drag.sweep(1, 24), [5, 2]) == Arc.between(1, 2, 24)
  expect dragged(Drag.sweep(1, 24), [5, 23]) == Arc.between(23, 1, 24)
}

test "a sweep of more than a turn is the whole circle" {
  expect dragged(Drag.sweep(0, 24), [8, 16, 0, 8]).length == 24
  expect dragged(Drag.sweep(0, 24), [16, 8, 0, 16]).length == 24
}

test "dragging one end leaves the other where it is" {
  night = Arc.between(22, 2, 24)
  expect dragged(Drag.by_first_end(night), [1]) == Arc.between(1, 2, 24)
  expect dragged(Drag.by_last_end(night), [6]) == Arc.between(22, 6, 24)
}

test "a carried arc keeps its length" {
  expect dragged(Drag.carry(Arc.between(20, 23, 24), 21), [0]) == Arc.between(23, 2, 24)
}

type Hour = Int where 0 <= it < 24

test "a sweep has every slot between its start and the pointer" (start: Hour, path: List<Hour>) {
  swept = dragged(Drag.sweep(start, 24), path)
  end = path.last() else start
  expect swept.length == 24
    or (swept.first, swept.last()) == (start, end)
    or (swept.first, swept.last()) == (end, start)
}
