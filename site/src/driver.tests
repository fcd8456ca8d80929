import ./car { car_at, shift_times }
import ./examples { firing_at }

test "the driver leaves first gear when it has reached its top speed" {
  // This twin has 124 W/kg, so first gear pushes at 7.44 m/s² up to 16.67 m/s. That takes 2.24 s,
  // and 0.02 s more for the drag, after 1.5 s on the line.
  cars = go_flat_out(firing_at([0, 360]))
  first_shift = shift_times(cars)[0]
  expect first_shift.is_near(3.76, 0.03)
  expect car_at(cars, first_shift).speed.is_near(16.67, 0.01)

  // Second gear is 8 to first gear's 12, so the engine falls to two thirds of 6,000 rpm.
  expect (car_at(cars, first_shift + 0.16).rpm - 4000).abs() < 80
}

test "in top gear the driver holds the shift speed" {
  cars = go_flat_out(Engine { ..firing_at([0]), gearbox: Gearbox([240, 200], 6000) })
  end = car_at(cars, 13.0)
  expect shift_times(cars).size == 1
  expect (end.gear, end.rpm, end.speed) == (1, 6000, 10.0)
}

test "gears that are almost the same are still taken one at a time" {
  cars = go_flat_out(Engine { ..firing_at([0]), gearbox: Gearbox([240, 239, 238], 3000) })
  times = shift_times(cars)
  expect times.size == 2 and times[1] - times[0] > 0.12
}

test "any car gets going, never reverses, and stays far below the speed of sound" (engine: Engine) {
  cars = go_flat_out(engine)
  expect car_at(cars, -1.0).position == 0.0 and car_at(cars, 8.0).position > 5.0
  expect cars.all(car => 0.0 <= car.speed <= 100.0)
}

test "any driver shifts at the road speed that the gears give" (engine: Engine) {
  cars = go_flat_out(engine)
  for at in 1..cars.size {
    before = cars[at - 1]
    if cars[at].gear == before.gear { continue }

    // The wheels roll two meters a turn, and a ratio is for ten turns.
    rpm_of_wheels = before.speed * 3.0 * F64(engine.gearbox.ratios[before.gear])
    expect rpm_of_wheels.is_near(F64(engine.gearbox.shift_rpm), 0.5)
  }
}
