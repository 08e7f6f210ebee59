test "the hours run from 2000 to 2099, with their leap days" {
  expect "{date_at(0)}" == "2000-01-01"
  expect "{date_at(59 * 24 + 23)}" == "2000-02-29"
  expect "{date_at(start_of_year(2024) + 59 * 24 + 23)}" == "2024-02-29"
  expect "{date_at(start_of_year(2100) - 1)}" == "2099-12-31"
  expect Hour.of(start_of_year(2100)) is none
  expect [2024, 2025, 2026, 2027].map(year => start_of_year(year) - 210_384)
    == [0, 8784, 17_544, 26_304]
}

test "New Year's Eve is next to New Year's Day" {
  expect season_angle(Date { year: 2024, month: 12, day: 31 }) == 359
  expect season_angle(Date { year: 2025, month: 1, day: 1 }) == 0
}

test "a leap day doesn't move the dates after it" {
  expect season_angle(Date { year: 2024, month: 3, day: 1 }) == 60
  expect season_angle(Date { year: 2025, month: 3, day: 1 }) == 60
}
