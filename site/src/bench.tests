fn after_frames(count: Int, take car: Car, pedal: Percent) -> Car {
  for _ in 0..count { car = spin(car, pedal, 7000, 1.0 / 60.0) }
  car
}

test "the engine settles exactly at the speed that the pedal asks for" {
  half = after_frames(300, Car { rpm: 1000 }, 50)
  expect (half.rpm, half.throttle) == (4000, 0.5)
  expect after_frames(300, half, 100).rpm == 7000
  expect after_frames(300, half, 0).rpm == 1000
}

test "any engine is heard, and can be rebuilt as any other" (first: Engine, second: Engine) {
  car = Car { rpm: 3000, throttle: 1.0 }
  var bench = Bench(first, car), block = List.filled(6000, F32(0.0))
  for engine in [first, second] {
    bench.follow(engine, car)
    bench.fill(edit block)
    expect block.any(sample => sample.abs() > 0.01)
  }
}
