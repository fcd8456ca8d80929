import ./examples { cruiser, long_legged }

test "sound takes a second to go 343 meters" {
  trip = Trip(cruiser(), Plan { setback: 49 })
  abreast = trip.heard(8.0 + 1.0 / 7.0)
  expect abreast.delay.is_near(1.0 / 7.0, 1e-9)
  expect abreast.car.position.is_near(trip.listener.along, 1e-6)
  expect abreast.semitones().is_near(0.0, 1e-6)
}

test "the pitch is high as the car comes and low as it goes" {
  trip = Trip(cruiser(), Plan { setback: 4 })
  expect trip.heard(6.0).pitch_ratio.is_near(343.0 / 318.0, 0.001)
  expect trip.heard(12.0).pitch_ratio.is_near(343.0 / 368.0, 0.001)
  expect trip.heard(12.0).semitones().is_near(-1.22, 0.01)
}

test "any sound has had just the time to get there" (engine: Engine, plan: Plan) {
  trip = Trip(engine, plan)
  for tenth in 0..=130 {
    heard = trip.heard(F64(tenth) / 10.0)
    meters = (heard.car.position - trip.listener.along).hypot(F64(plan.setback))
    expect (heard.delay * 343.0).is_near(meters, 0.0001)
  }
}

test "a steady car is the same before the recording as all through it" (
  engine: Engine,
  plan: Plan,
) {
  trip = Trip(engine, Plan { ..plan, run: :steady })
  first = trip.car(0.0)
  for tenth in -40..=130 {
    car = trip.car(F64(tenth) / 10.0)
    expect Car { ..car, position: 0.0 } == first
    expect car.position.is_near(first.speed * F64(tenth) / 10.0, 1e-6)
  }
}

test "at 300 km/h the car starts 667 m away, and is heard 2.57 s late" {
  trip = Trip(long_legged(), Plan { run: :steady, speed: 300 })
  expect trip.listener.along.round() == 667.0 and trip.heard(0.0).delay.round_to(2) == 2.57
}
