// The hundred years in which a record may lie. The station's clock never changes for summer time.
import time { Date }
import ./average { Angle }

const first_day = Date { year: 2000, month: 1, day: 1 }.day_number()

// An hour from 2000 to 2099, counted from their first.
pub type Hour = Int where 0 <= it < 36_525 * 24

// How far into its hour a time is.
pub type Minute = Int where 0 <= it < 60

// A minute from 2000 to 2099, counted from their first.
pub type Time = Int where 0 <= it < 36_525 * 24 * 60

pub fn date_at(hour: Hour) -> Date {
  claim Date { year: 2000, month: 1, day: 1 }.plus_days(hour / 24) == result

  Date.from_day_number(first_day + hour / 24)
}

// On the season dial, every month is 30° wide. So a date is in the same place in a leap year as in
// any other, at the cost of the 31st sharing a degree with the 30th.
pub fn season_angle(date: Date) -> Angle { (date.month - 1) * 30 + min(date.day, 30) - 1 }

// These are only Hours for a day or a year from 2000 to 2099.
pub fn start_of_day(date: Date) -> Int { (date.day_number() - first_day) * 24 }
pub fn start_of_year(year: time.Year) -> Int { start_of_day(Date { year, month: 1, day: 1 }) }
