import ./examples { firing_at }

// A second of sound, in which the page is heard from 60 times.
fn play_a_second(edit bench: Bench, engine: Engine, car: Car) -> List<F32> {
  var sound = List<F32>(), block = List.filled(735, F32(0.0))
  for _ in 0..60 {
    bench.follow(engine, car)
    bench.fill(edit block)
    sound.extend(block)
  }

  sound
}

fn loudest(sound: [F32]) -> F32 { sound.max() else 0.0 }

// How often the sound climbs to near its peak. An echo doesn't get so high.
fn bangs(sound: [F32]) -> Int {
  high = 0.6 * loudest(sound)
  var count = 0, has_fallen = false
  for sample in sound {
    if sample < 0.1 * high { has_fallen = true }
    if sample > high and has_fallen {
      count += 1
      has_fallen = false
    }
  }

  count
}

fn after_frames(count: Int, take car: Car, pedal: Percent) -> Car {
  for _ in 0..count { car = spin(car, pedal, 7000, 1.0 / 60.0) }
  car
}

test "the engine settles exactly at the speed that the pedal asks for" {
  half = after_frames(300, Car { rpm: 1000 }, 50)
  expect (half.rpm, half.throttle) == (4000, 0.5)
  expect after_frames(300, half, 100).rpm == 7000
  expect after_frames(300, half, 0).rpm == 1000
}

test "any engine is heard, and can be rebuilt as any other" (first: Engine, second: Engine) {
  car = Car { rpm: 3000, throttle: 1.0 }
  var bench = Bench(first, car), block = List.filled(6000, F32(0.0))
  for engine in [first, second] {
    bench.follow(engine, car)
    bench.fill(edit block)
    expect block.any(sample => sample.abs() > 0.01)
  }
}

test "a live single bangs once for every two turns, at whatever speed it's told" {
  single = firing_at([0])
  var bench = Bench(single, Car { rpm: 1000 })
  for (rpm, cycles) in [(720, 6), (6000, 50), (18_000, 150), (2400, 20)] {
    car = Car { rpm, throttle: 1.0 }
    _ = play_a_second(edit bench, single, car)
    expect bangs(play_a_second(edit bench, single, car)) == cycles
  }
}

test "a live engine is softer with its throttle shut" {
  (single, open) = (firing_at([0]), Car { rpm: 3000, throttle: 1.0 })
  var bench = Bench(single, open)
  loud = loudest(play_a_second(edit bench, single, open))
  shut = play_a_second(edit bench, single, Car { ..open, throttle: 0.0 })
  expect loudest(shut[2000..]) < 0.7 * loud
}
