test "between two steps, the engine speed and the position change steadily" {
  cars = [
    Car { rpm: 6000, position: 10.0, throttle: 1.0 },
    Car { rpm: 5000, position: 12.0, gear: 1 },
    Car { rpm: 5400, position: 16.0, gear: 1, throttle: 1.0 },
  ]

  expect car_at(cars, 0.0025) == Car { rpm: 5750, position: 10.5, throttle: 1.0 }
  expect car_at(cars, 0.015) == Car { rpm: 5200, position: 14.0, gear: 1 }
}
