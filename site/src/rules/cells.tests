test read_whole {
  "2.4"                    => 2
  "2.5"                    => 3
  "2.49999999999999999999" => 2
  "-0.4"                   => 0
  "-0.5"                   => -1
  "+007"                   => 7
  ".5"                     => 1
  "9."                     => 9
}

test read_tenths {
  "-0.25" => -3
  "1.15"  => 12
  "1.149" => 11
  "89.95" => 900
  "7"     => 70
}

test "nothing else is a number" {
  text = each(
    "",
    "-",
    ".",
    "--1",
    "-+1",
    "1.-2",
    "1.2.3",
    "1.55x",
    "1e2",
    "1,5",
    "1 5",
    "NaN",
    "99999999999999999999",
  )
  expect read_whole(text) is none and read_tenths(text) is none
}

test "a number is rounded to the nearest, with halves away from zero" (thousandths: i16) {
  (size, sign) = (Int(thousandths).abs(), if thousandths < 0 { -1 } else { 1 })
  text = "{if sign < 0 { "-" } else { "" }}{size / 1000}.{(size % 1000).zero_pad(3)}"
  expect read_whole(text) == sign * ((size + 500) / 1000)
  expect read_tenths(text) == sign * ((size + 50) / 100)
}

test "every temperature reads back" {
  for tenths in -900..=900 { expect read_tenths(write_tenths(tenths)) == tenths }
}

test "any time reads back" (time: Time) { expect read_time(write_time(time)) == time }

test read_time {
  "2000-01-01 00:00"    => 0
  "2000-02-29 05:00"    => 85_260
  "2099-12-31 23:59"    => 52_595_999
  "1999-12-31 23:59"    => none
  "2100-01-01 00:00"    => none
  "2019-02-29 21:00"    => none
  "2000-01-01 03:30"    => 210
  "2020-01-01 03:60"    => none
  "2020-01-01 03:5"     => none
  "2020-01-01 03:005"   => none
  "2020-01-01 03:+5"    => none
  "2020-01-01 03"       => none
  "2020-01-01 24:00"    => none
  "2020-01-01 3:00"     => none
  "2020-01-01 +3:00"    => none
  "2020-01-01T03:00"    => none
  "2020-01-01 03:00:00" => none
}
