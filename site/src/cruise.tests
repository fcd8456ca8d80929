import ./car { shift_times }
import ./examples { thunder }
import ./words

// Rolling Thunder's pace, and its gear as the page counts it.
fn used(speed: Speed, chosen: GearNumber?) -> (Int, Int) {
  cruise = Cruise(thunder().gearbox, speed, chosen)
  (cruise.pace, cruise.gear + 1)
}

// Third gear is at just the shift speed at 124 km/h, and top gear at 201.08.
test used {
  20, none  => (20_000, 1)
  123, none => (123_000, 3)
  124, none => (124_000, 4)
  124, 3    => (124_000, 4)
  120, 1    => (120_000, 3)
  120, 5    => (120_000, 5)
  120, 7    => (120_000, 5)
  20, 5     => (20_000, 5)
  201, none => (201_000, 5)
  300, 2    => (201_081, 5)
}

test "a gearbox that's slower than the lowest setting goes as fast as it can" {
  expect Cruise(Gearbox([240], 3000), 20, each(none, some(7))) == Cruise { pace: 15_000, gear: 0 }
}

fn steady_rpm(speed: Speed, chosen: GearNumber?) -> Int {
  hold(thunder().gearbox, Cruise(thunder().gearbox, speed, chosen))[0].rpm
}

test steady_rpm {
  120, none => 6000
  123, none => 6150
  124, none => 4547
  120, 5    => 3700
  20, 5     => 885
  300, none => 6200
}

test "a car at its top speed is shown at the speed that the workshop gives for that gear" {
  for shift_rpm in 3000..=18_000 by 100 {
    for ratio in 20..=240 {
      gearbox = Gearbox([ratio], shift_rpm)
      pace = Cruise(gearbox, 350, none).pace
      if pace == 350_000 { continue }
      expect words.speed(meters_a_second(pace)) == words.speed(gearbox.top_speed(0))
    }
  }
}

fn braking_from(speed: Speed, chosen: GearNumber?) -> List<Car> {
  brake(thunder().gearbox, Cruise(thunder().gearbox, speed, chosen))
}

// In hundredths of a second.
fn change_times(speed: Speed, chosen: GearNumber?) -> List<Int> {
  shift_times(braking_from(speed, chosen)).map(time => (100.0 * time).round().to_int_clamped())
}

// Second gear has room at 83.7 km/h, which is after 9.452 s, and first after 10.5302 s. From
// 25 km/h, the car stops just as a third change is due.
test change_times {
  120, none => [946, 1054]
  120, 5    => [800, 850, 946, 1054]
  20, none  => []
  25, 5     => [800, 850]
  26, 5     => [800, 850, 900]
}

test "from 120 km/h the car stops at 12.8 s, 80 m past the listener, and idles" {
  cars = braking_from(120, none)
  expect cars[1279].speed > 0.0
  expect (cars[1280].position - cars[800].position).is_near(80.0, 1e-6)
  for car in cars[1280..] {
    expect car == Car { rpm: 885, position: cars[1280].position }
  }
}

test "the throttle shuts at 8 s, and a blip of 0.12 s brings the revs up to match a lower gear" {
  cars = braking_from(120, none)
  expect cars[799].throttle > 0.0
  for step in 800..=1300 {
    is_changing = step is 946..=957 | 1054..=1065
    expect (cars[step].throttle > 0.0) == is_changing
    if is_changing { expect cars[step + 1].rpm > cars[step].rpm }
  }

  // That's 83.5 km/h in third gear, and 80.5 km/h in second.
  expect (cars[946].rpm, cars[958].rpm) == (4175, 5367)
}

// This goes by README.md's rules for Braking, in km/h and seconds, and shares nothing with the
// code.
test "any braking car is as a plain model has it" (
  gearbox: Gearbox,
  speed: Speed,
  chosen: GearNumber?,
) {
  (shift, top) = (F64(gearbox.shift_rpm), gearbox.ratios.size - 1)
  idle = F64(max(gearbox.shift_rpm / 7, 650))
  rpm_for_each_kmh = gearbox.ratios.map(ratio => F64(ratio) / 1.2)
  first_speed = min(F64(speed), (1000.0 * shift / rpm_for_each_kmh[top] + 1e-6).floor() / 1000.0)
  auto = rpm_for_each_kmh.find_where(rate => rate * F64(speed) < shift - 1e-6) else top
  var gear = min(max((chosen else 1) - 1, auto), top), last_change = -1.0

  cars = brake(gearbox, Cruise(gearbox, speed, chosen))
  for step, car in cars {
    time = F64(step) / 100.0
    kmh = max(first_speed - 25.0 * max(time - 8.0, 0.0), 0.0)
    may_change = time >= 8.0 and kmh > 1e-6 and gear > 0 and time - last_change > 0.499
    if may_change and rpm_for_each_kmh[gear - 1] * kmh <= 0.9 * shift + 1e-6 {
      (gear, last_change) = (gear - 1, time)
    }

    expect car.gear == gear and (car.speed * 3.6).is_near(kmh, 1e-6)
    matched = max(rpm_for_each_kmh[gear] * kmh, idle)
    if time - last_change > 0.119 { expect F64(car.rpm).is_near(matched, 0.501) }

    braked_meters = (first_speed * first_speed - kmh * kmh) / (2.0 * 25.0 * 3.6)
    expect car.position.is_near(first_speed / 3.6 * min(time, 8.0) + braked_meters, 0.001)
  }
}
