import ../rules/calendar { season_angle }

test "the average of one day's readings is named as that day" {
  for number in 0..366 + 365 + 365 {
    own = date_at(24 * number)
    name = angle_name(:season, season_angle(own))
    if (own.month, own.day) == (2, 29) {
      expect name == "end of Feb"
    } else {
      expect name.words().list().has("{own.day}") and name.ends_with(month(own.month))
    }
  }
}
