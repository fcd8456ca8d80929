// The driver, who revs the engine on the start line, pulls away and goes up through the gears.
import ./engine { Engine }
import ./gearbox { Gearbox, Rpm, ShiftRpm }

pub const run_seconds = 13
pub const steps_per_second = 100

const step_seconds = 1.0 / F64(steps_per_second)
const launch_step = 150
pub const steps_per_shift = 12

// The most that the tires can push, in m/s², and what the air takes away for each (m/s)².
const grip = 9.0
const drag = 0.0005

// Position is in meters from where the run begins, and speed is in meters a second.
pub data Car {
  rpm: Rpm,
  gear: Size = 0,
  speed: F64 = 0.0,
  position: F64 = 0.0,
  throttle: F64 = 0.0,
  shift_steps_left: Size = 0,
}

pub fn idle_rpm(shift_rpm: ShiftRpm) -> Rpm {
  claim 650 <= result < shift_rpm

  max(shift_rpm / 7, 650)
}

// The car at every step of a run flat out, from the first instant to the last.
pub fn drive(engine: Engine) -> List<Car> {
  spec gearbox = engine.gearbox
  claim result.size == run_seconds * steps_per_second + 1 and result[0].gear == 0

  // The gear changes only by one, upward, at the chosen speed, and while a higher gear remains. It
  // does change then, unless the last shift is still under way.
  claim every at in 1..result.size {
    before = result[at - 1]
    is_due = before.rpm == gearbox.shift_rpm and before.gear + 1 < gearbox.ratios.size
    result[at].gear == before.gear + (if is_due and before.shift_steps_left == 0 { 1 } else { 0 })
  }

  // A shift is under way only for the 0.12 s after a gear change, so that excuse can't last.
  claim result[0].shift_steps_left == 0 and every at in 1..result.size {
    before = result[at - 1]
    steps_left = if result[at].gear != before.gear {
      12
    } else {
      max(before.shift_steps_left - 1, 0)
    }

    result[at].shift_steps_left == steps_left
  }

  // The engine never stalls or is over-revved, or put in a gear that it hasn't got.
  claim every car in result {
    idle_rpm(gearbox.shift_rpm) <= car.rpm <= gearbox.shift_rpm and car.gear < gearbox.ratios.size
  }

  claim every at in 1..result.size {
    0.0 <= result[at].speed <= 301.0 and result[at].position >= result[at - 1].position
  }

  var cars: List<Car> = [Car { rpm: idle_rpm(engine.gearbox.shift_rpm) }]
  for step in 0..run_seconds * steps_per_second {
    var car = cars[step]
    car.work_the_lever(engine.gearbox)
    if step < launch_step { car.wait_on_the_line(engine.gearbox, step) } else { car.race(engine) }
    cars.push(car)
  }

  cars
}

fn Car.work_the_lever(edit self, gearbox: Gearbox) {
  if @shift_steps_left > 0 {
    @shift_steps_left -= 1
  } else if @rpm == gearbox.shift_rpm and @gear < gearbox.top_gear() {
    @gear += 1
    @shift_steps_left = steps_per_shift
  }
}

// The driver blips the throttle once, and then builds up revs for the start.
fn Car.wait_on_the_line(edit self, gearbox: Gearbox, step: Int) {
  is_revving = step is 35..=54 or step >= launch_step - 20
  @throttle = if is_revving { 0.9 } else { 0.0 }
  @rev_toward(if is_revving { F64(gearbox.shift_rpm) * 0.7 } else { 0.0 }, 0.04, gearbox)
}

fn Car.race(edit self, engine: Engine) {
  proved require 0.0 <= @speed <= 301.0 and @position >= 0.0
  claim 0.0 <= @speed <= 301.0 and @position >= old @position

  gearbox = engine.gearbox
  top_speed = gearbox.top_speed(@gear)

  // With no gear left, the driver eases off. A rev limiter would skip firings.
  @throttle = if @shift_steps_left > 0 { 0.0 } else if @speed >= top_speed { 0.7 } else { 1.0 }
  push = min(power(engine) / top_speed, grip) * @throttle
  prove 1.0 <= top_speed <= 301.0
  @speed = min(pushed(@speed, push), top_speed)
  @position += @speed * step_seconds

  // The clutch slips until the wheels have caught up with the engine.
  slipping_rpm = F64(gearbox.shift_rpm) * 0.4
  target = max(gearbox.rpm_at(@gear, @speed), slipping_rpm)
  @rev_toward(target, if target < F64(@rpm) { 0.2 } else { 1.0 }, gearbox)
}

// The speed one step later.
fn pushed(speed: F64, push: F64) -> F64 {
  proved require 0.0 <= speed <= 301.0 and 0.0 <= push <= 10.0

  // The air slows a car, but never turns it round.
  claim result >= 0.0

  slowing = drag * speed * speed
  prove 0.0 <= slowing <= speed
  prove push - slowing >= -speed
  prove (push - slowing) * step_seconds >= -speed
  speed + (push - slowing) * step_seconds
}

// Watts for each kilogram of car. More cylinders and more revs both make it quicker.
fn power(engine: Engine) -> F64 {
  60.0 + 12.0 * F64(engine.cylinders.size) + F64(engine.gearbox.shift_rpm) / 150.0
}

// Covers a share of the way to an engine speed. Unless the wheels hold it, a flywheel takes time.
fn Car.rev_toward(edit self, target: F64, share: F64, gearbox: Gearbox) {
  next = F64(@rpm) + (target - F64(@rpm)) * share
  @rpm = next.round().to_int_clamped(idle_rpm(gearbox.shift_rpm), gearbox.shift_rpm)
}

// The car at any time. Before its run it goes at its first speed, so it may be standing on the
// line. After its run it stays as it ended.
pub fn car_at(cars: [Car], seconds: F64) -> Car {
  // Between two steps it's in the first one's gear, and its engine speed is between theirs.
  claim every at in 1..cars.size {
    if F64(at - 1) <= seconds * 100.0 < F64(at) {
      (from, to) = (cars[at - 1].rpm, cars[at].rpm)
      result.gear == cars[at - 1].gear and min(from, to) <= result.rpm <= max(from, to)
    }
  }

  // At any time at all, its engine speed is no lower and no higher than at some step.
  claim any car in cars { car.rpm <= result.rpm }
  claim any car in cars { car.rpm >= result.rpm }

  place = seconds * F64(steps_per_second)
  step = place.to_int_clamped(0, cars.size - 2)
  share = (place - F64(step)).clamp(0.0, 1.0)
  (before, after) = (cars[step], cars[step + 1])
  run_up = before.speed * min(seconds, 0.0)
  Car {
    ..before,
    rpm: before.rpm + (F64(after.rpm - before.rpm) * share).to_int_clamped(),
    position: before.position + (after.position - before.position) * share + run_up,
  }
}

// When each gear change began.
pub fn shift_times(cars: [Car]) -> List<F64> {
  var times = List<F64>()
  for step in 1..cars.size {
    if cars[step].gear != cars[step - 1].gear { times.push(F64(step) * step_seconds) }
  }

  times
}
