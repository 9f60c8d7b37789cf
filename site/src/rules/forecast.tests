test "traffic follows straight lines between points, and round midnight" {
  forecast = Forecast.through([Point { minute: 1380, rate: 400 }, Point { minute: 60, rate: 100 }])
  expect [60, 720, 1380, 1440, 1470].map(minute => forecast.at(minute)) == [100, 250, 400, 250, 175]
}

test "a fraction of a request is rounded up" {
  forecast = Forecast.through([Point { minute: 0, rate: 0 }, Point { minute: 3, rate: 1 }])
  expect forecast.at(1) == 1
}

test "one point is a flat day" (point: Point, minute: u16) {
  expect Forecast.through([point]).at(minute) == point.rate
}

test "the line goes through every point, and peaks at the highest" (rates: Map<MinuteOfDay, Rate>) {
  if rates.is_empty() { return }
  forecast = Forecast.through(rates.map((minute, rate) => Point { minute, rate }))
  expect rates.all((minute, rate) => forecast.at(minute) == rate)
  expect rates.values().max() == forecast.at(forecast.busiest(0, 1439))
}
