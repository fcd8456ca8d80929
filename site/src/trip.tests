import ./examples { cruiser }

test "sound takes a second to go 343 meters" {
  trip = Trip(cruiser(), 49)
  abreast = trip.heard(8.0 + 1.0 / 7.0)
  expect abreast.delay.is_near(1.0 / 7.0, 1e-9)
  expect abreast.car.position.is_near(trip.listener.along, 1e-6)
  expect abreast.semitones().is_near(0.0, 1e-6)
}

test "the pitch is high as the car comes and low as it goes" {
  trip = Trip(cruiser(), 4)
  expect trip.heard(6.0).pitch_ratio.is_near(343.0 / 318.0, 0.001)
  expect trip.heard(12.0).pitch_ratio.is_near(343.0 / 368.0, 0.001)
  expect trip.heard(12.0).semitones().is_near(-1.22, 0.01)
}

test "any sound has had just the time to get there" (engine: Engine, setback: Setback) {
  trip = Trip(engine, setback)
  for tenth in 0..=130 {
    heard = trip.heard(F64(tenth) / 10.0)
    meters = (heard.car.position - trip.listener.along).hypot(F64(setback))
    expect (heard.delay * 343.0).is_near(meters, 0.0001)
  }
}
