// The three years that the record covers. The station's clock never changes for summer time.
import time { Date }
import ./average { Angle }

pub const first_year = 2024
pub const year_count = 3
pub const record_days = 366 + 365 + 365
pub const record_hours = record_days * 24

// An hour of the record, counted from its first.
pub type Hour = Int where 0 <= it < record_hours

// The record's dates, one day after another. A proof only knows a large constant by its type.
type Days { dates: List<Date> }
  claim @dates.size == record_days
  claim every day, date in @dates { Date { year: 2024, month: 1, day: 1 }.plus_days(day) == date }

const days = list_days()

fn list_days() -> Days {
  first = Date { year: first_year, month: 1, day: 1 }
  Days {
    dates: List.filled_by(
      record_days,
      day => first.plus_days(day) else panic("the record is too long"),
    ),
  }
}

pub fn date_at(hour: Hour) -> Date {
  claim Date { year: 2024, month: 1, day: 1 }.plus_days(hour / 24) == result

  days.dates[hour / 24]
}

// On the season dial, every month is 30° wide. So a date is in the same place in a leap year as in
// any other, at the cost of the 31st sharing a degree with the 30th.
pub fn season_angle(date: Date) -> Angle { (date.month - 1) * 30 + min(date.day, 30) - 1 }

// The first hour of a year of the record, where 0 is its first year.
pub fn start_of_year(index: Int) -> Int {
  days.dates.partition_point(date => date.year < first_year + index) * 24
}
