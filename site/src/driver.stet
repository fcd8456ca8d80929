// The driver of Flat out, who revs on the start line, pulls away and goes up through the gears.
import ./car { Car, idle_rpm, run_seconds, step_seconds, steps_per_second, steps_per_shift }
import ./engine { Engine }
import ./gearbox { Gearbox }

const launch_step = 150

// The most that the tires can push, in m/s², and what the air takes away for each (m/s)².
const grip = 9.0
const drag = 0.0005

// The car at every step of a run flat out, from the first instant to the last.
pub fn go_flat_out(engine: Engine) -> List<Car> {
  spec gearbox = engine.gearbox
  claim result.size == run_seconds * steps_per_second + 1 and result[0].gear == 0

  // The gear changes only by one, upward, at the chosen speed, and while a higher gear remains. It
  // does change then, unless the last shift is still under way.
  claim every at in 1..result.size {
    before = result[at - 1]
    is_due = before.rpm == gearbox.shift_rpm and before.gear + 1 < gearbox.ratios.size
    result[at].gear == before.gear + (if is_due and before.shift_steps_left == 0 { 1 } else { 0 })
  }

  // A shift is under way only for the 0.12 s after a gear change, so that excuse can't last.
  claim result[0].shift_steps_left == 0 and every at in 1..result.size {
    before = result[at - 1]
    steps_left = if result[at].gear != before.gear {
      12
    } else {
      max(before.shift_steps_left - 1, 0)
    }

    result[at].shift_steps_left == steps_left
  }

  // The engine never stalls or is over-revved, or put in a gear that it hasn't got.
  claim every car in result {
    idle_rpm(gearbox.shift_rpm) <= car.rpm <= gearbox.shift_rpm and car.gear < gearbox.ratios.size
  }

  claim every at in 1..result.size {
    0.0 <= result[at].speed <= 301.0 and result[at].position >= result[at - 1].position
  }

  var cars: List<Car> = [Car { rpm: idle_rpm(engine.gearbox.shift_rpm) }]
  for step in 0..run_seconds * steps_per_second {
    var car = cars[step]
    work_the_lever(edit car, engine.gearbox)
    if step < launch_step {
      wait_on_the_line(edit car, engine.gearbox, step)
    } else {
      race(edit car, engine)
    }

    cars.push(car)
  }

  cars
}

fn work_the_lever(edit car: Car, gearbox: Gearbox) {
  if car.shift_steps_left > 0 {
    car.shift_steps_left -= 1
  } else if car.rpm == gearbox.shift_rpm and car.gear < gearbox.top_gear() {
    car.gear += 1
    car.shift_steps_left = steps_per_shift
  }
}

// The driver blips the throttle once, and then builds up revs for the start.
fn wait_on_the_line(edit car: Car, gearbox: Gearbox, step: Int) {
  is_revving = step is 35..=54 or step >= launch_step - 20
  car.throttle = if is_revving { 0.9 } else { 0.0 }
  rev_toward(edit car, if is_revving { F64(gearbox.shift_rpm) * 0.7 } else { 0.0 }, 0.04, gearbox)
}

fn race(edit car: Car, engine: Engine) {
  proved require 0.0 <= car.speed <= 301.0 and car.position >= 0.0
  claim 0.0 <= car.speed <= 301.0 and car.position >= old car.position

  gearbox = engine.gearbox
  top_speed = gearbox.top_speed(car.gear)

  // With no gear left, the driver eases off. A rev limiter would skip firings.
  car.throttle = if car.shift_steps_left > 0 {
    0.0
  } else if car.speed >= top_speed {
    0.7
  } else {
    1.0
  }

  push = min(power(engine) / top_speed, grip) * car.throttle
  prove 1.0 <= top_speed <= 301.0
  car.speed = min(pushed(car.speed, push), top_speed)
  car.position += car.speed * step_seconds

  // The clutch slips until the wheels have caught up with the engine.
  slipping_rpm = F64(gearbox.shift_rpm) * 0.4
  target = max(gearbox.rpm_at(car.gear, car.speed), slipping_rpm)
  rev_toward(edit car, target, if target < F64(car.rpm) { 0.2 } else { 1.0 }, gearbox)
}

// The speed one step later.
fn pushed(speed: F64, push: F64) -> F64 {
  proved require 0.0 <= speed <= 301.0 and 0.0 <= push <= 10.0

  // The air slows a car, but never turns it round.
  claim result >= 0.0

  slowing = drag * speed * speed
  prove 0.0 <= slowing <= speed
  prove push - slowing >= -speed
  prove (push - slowing) * step_seconds >= -speed
  speed + (push - slowing) * step_seconds
}

// Watts for each kilogram of car. More cylinders and more revs both make it quicker.
fn power(engine: Engine) -> F64 {
  60.0 + 12.0 * F64(engine.cylinders.size) + F64(engine.gearbox.shift_rpm) / 150.0
}

// Covers a share of the way to an engine speed. Unless the wheels hold it, a flywheel takes time.
fn rev_toward(edit car: Car, target: F64, share: F64, gearbox: Gearbox) {
  next = F64(car.rpm) + (target - F64(car.rpm)) * share
  car.rpm = next.round().to_int_clamped(idle_rpm(gearbox.shift_rpm), gearbox.shift_rpm)
}
