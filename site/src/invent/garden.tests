const june_noon = 172 * 24 + 12
const january_noon = 15 * 24 + 12

fn felt(from: F64, speed: F64, hour: Int) -> Weather {
  in_the_garden(Weather { from, speed, temperature: 20.0, sunlight: 800.0, rain: 0.0 }, hour)
}

test "the house shelters the mast all year, and the oak mostly in summer" {
  expect felt(90.0, 20.0, june_noon).speed > 16.0
  expect felt(315.0, 20.0, june_noon).speed < 6.0 and felt(315.0, 20.0, january_noon).speed < 6.0
  expect felt(165.0, 20.0, june_noon).speed < 6.0 and felt(165.0, 20.0, january_noon).speed > 13.0
}

test "sunshine only fools the thermometer in still air" {
  expect felt(90.0, 1.0, june_noon).temperature > 23.0
  expect felt(90.0, 25.0, june_noon).temperature < 20.2
}
