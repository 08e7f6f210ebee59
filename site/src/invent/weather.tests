fn invented(seed: Int, eastern_rain: F64) -> List<Weather> {
  var rng = random.new(seed)
  invent_weather(edit rng, eastern_rain)
}

test "the climate is a believable one" {
  hours = invented(each(1, 2), each(0.0, 1.0))
  expect hours.size == record_hours
  expect 400.0 < math.sum_of(hours, hour => hour.rain) / 3.0 < 1100.0
  expect hours.all(hour => -15.0 < hour.temperature < 38.0 and hour.speed < 90.0)
  expect hours.count(hour => 180.0 < hour.from) > record_hours / 2
}

test "the sun is down at midnight, and higher in June than in December" {
  (june, december) = (172 * 24, 355 * 24)
  expect sun_height(june) == 0.0
  expect sun_height(june + 12) > 0.85 and sun_height(december + 12) < 0.26
}
