import ../testing/logs { counted }

fn span(first: Int, hours: Int) -> Span { Span { first, hours } }

test "a stretch ends at a reading that fails, or at an outage" {
  readings = counted([(0, 1), (1, 2), (2, 2), (3, 3), (7, 4), (8, 5)])
  expect spans_where(readings, reading => reading.tips > 0) == [span(0, 2), span(3, 1), span(7, 2)]
  expect readings.filter_map(outage_before) == [span(4, 3)]
  expect readings_in(readings, span(3, 5)).map(reading => reading.hour) == [3, 7]
}

test "a span is cut at midnight" {
  expect span(22, 27).by_day() == [span(22, 2), span(24, 24), span(48, 1)]
}

test "the days around a span stay inside the record" {
  record = span(0, 26304)
  expect span(245, 2).with_days_around(record) == span(216, 72)
  expect span(245, 96).with_days_around(record) == span(240, 120)
  expect span(0, 1).with_days_around(record) == span(0, 72)
  expect span(26303, 1).with_days_around(record) == span(26304 - 72, 72)
}

test "a record of under three days has no others around it" {
  expect span(46, 6).with_days_around(span(45, 17)) == span(24, 48)
  expect span(5, 1).with_days_around(span(5, 1)) == span(0, 24)
}

test "a record runs from its first reading to its last, and has no day outside them" {
  readings = counted([(45, 0), (100, 0)])
  expect readings.filter_map(outage_before) == [span(46, 54)]
  expect [-24, 24, 50, 119, 500].map(hour => extent_of(readings).nearest_day(hour))
    == [span(45, 3), span(45, 3), span(48, 24), span(96, 5), span(96, 5)]
}
