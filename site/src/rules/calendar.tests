test "the record runs for three whole years, with a leap day" {
  expect "{date_at(0)}" == "2024-01-01"
  expect "{date_at(59 * 24 + 23)}" == "2024-02-29"
  expect "{date_at(record_hours - 1)}" == "2026-12-31"
  expect [0, 1, 2, 3].map(start_of_year) == [0, 8784, 17544, record_hours]
}

test "New Year's Eve is next to New Year's Day" {
  expect season_angle(Date { year: 2024, month: 12, day: 31 }) == 359
  expect season_angle(Date { year: 2025, month: 1, day: 1 }) == 0
}

test "a leap day doesn't move the dates after it" {
  expect season_angle(Date { year: 2024, month: 3, day: 1 }) == 60
  expect season_angle(Date { year: 2025, month: 3, day: 1 }) == 60
}
