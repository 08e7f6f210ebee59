fn verdict_for(east_wet: Int, east_hours: Int, other_wet: Int, other_hours: Int) -> Verdict {
  east = Chance { wet: east_wet, hours: east_hours }
  Evidence { east, others: Chance { wet: other_wet, hours: other_hours } }.verdict()
}

test verdict_for {
  15, 100, 100, 1000 => :holds
  14, 100, 100, 1000 => :unclear
  10, 100, 149, 1000 => :unclear
  10, 100, 150, 1000 => :contradicted
  49, 49, 0, 1000    => :too_few_hours
  19, 100, 0, 1000   => :too_few_hours
  0, 0, 0, 0         => :too_few_hours
}

fn rose_with(amounts: [(Int, Int)]) -> List<Petal> {
  var rose = List.filled(36, Petal { base: 10 })
  for (slot, amount) in amounts { rose[slot].bands[1] = amount }
  rose
}

test "the east runs from 45° to 135°" {
  evidence = weigh(rose_with([(4, 1), (5, 2), (13, 4), (14, 8)]))
  expect evidence.east == Chance { wet: 6, hours: 90 }
  expect evidence.others == Chance { wet: 9, hours: 270 }
}

test "the north's rain comes from both sides of north" {
  expect wettest_quarter(rose_with([(35, 3), (1, 3), (9, 5)])) == :north
  expect wettest_quarter(rose_with([])) is none
}
