// The runs in which the car is already moving, at a speed and in a gear that were asked for.
import ./driver { Car, idle_rpm, run_seconds, steps_per_second, steps_per_shift }
import ./gearbox { Gearbox, Rpm }
import ./plan { GearNumber, Speed, highest_speed }

// A road speed in meters an hour. Whole numbers leave no rounding by which an engine that's at just
// its shift speed could count as under it.
pub type Pace = Int where 0 <= it <= 1000 * highest_speed

// A pace times a ratio is an engine speed, in parts of which so many make 1 rpm.
const parts_per_rpm = 1200

const step_count = run_seconds * steps_per_second
const cruising_throttle = 0.7
const blip_throttle = 0.9

// The brakes go on as the car passes the listener, and take off 25 km/h each second.
const braking_step = 8 * steps_per_second
const pace_lost_per_step = 25_000 / steps_per_second
const steps_between_changes = steps_per_second / 2

// What's used, of the speed and the gear that were asked for.
pub data Cruise { pace: Pace, gear: Size }

// The wheels roll two meters a turn, and a ratio is for ten turns.
spec fn is_under_shift_speed(gearbox: Gearbox, gear: Size, speed: Speed) -> Bool {
  speed * 1000 * gearbox.ratios[gear] < gearbox.shift_rpm * 60 * 2 * 10
}

fn auto_gear(gearbox: Gearbox, speed: Speed) -> Size {
  // It's the lowest gear that keeps the engine under its shift speed, or failing that, top gear.
  claim result < gearbox.ratios.size
  claim is_under_shift_speed(gearbox, result, speed) or result == gearbox.ratios.size - 1
  claim every lower in 0..result { not is_under_shift_speed(gearbox, lower, speed) }

  limit = parts_per_rpm * gearbox.shift_rpm
  gearbox.ratios.find_where(ratio => 1000 * speed * ratio < limit) else gearbox.top_gear()
}

pub fn Cruise.new(gearbox: Gearbox, speed: Speed, chosen: GearNumber?) -> Cruise {
  spec top = gearbox.ratios.size - 1
  spec auto = auto_gear(gearbox, speed)
  claim result.gear == match chosen {
    some(number) if number - 1 > top => top
    some(number) if number - 1 >= auto => number - 1
    else => auto
  }

  // The wheels never ask the engine for more than its shift speed.
  claim result.pace * gearbox.ratios[result.gear] <= 1200 * gearbox.shift_rpm

  // The car goes slower than it was asked to only in top gear, and if it could go no faster.
  claim result.pace == 1000 * speed
    or result.pace < 1000 * speed
      and result.gear == top
      and (result.pace + 1) * gearbox.ratios[top] > 1200 * gearbox.shift_rpm

  fastest = parts_per_rpm * gearbox.shift_rpm / gearbox.ratios[gearbox.top_gear()]
  Cruise {
    pace: min(1000 * speed, fastest),
    gear: Int(chosen else 1).clamp(auto_gear(gearbox, speed) + 1, gearbox.ratios.size) - 1,
  }
}

pub fn meters_a_second(pace: Pace) -> F64 { F64(pace) / 3600.0 }

// Where the wheels would turn the engine below idle, the clutch slips and it idles.
fn revs(gearbox: Gearbox, gear: Size, pace: Pace) -> Rpm {
  of_wheels = (pace * gearbox.ratios[gear] + parts_per_rpm / 2) / parts_per_rpm
  max(of_wheels, idle_rpm(gearbox.shift_rpm))
}

// Where a car is one step later, by when it has come to this speed.
fn next_position(car: Car, speed: F64) -> F64 {
  car.position + (car.speed + speed) / 2.0 / F64(steps_per_second)
}

// The car at every step of a steady run.
pub fn hold(gearbox: Gearbox, cruise: Cruise) -> List<Car> {
  first = Car {
    rpm: revs(gearbox, cruise.gear, cruise.pace),
    gear: cruise.gear,
    speed: meters_a_second(cruise.pace),
    throttle: cruising_throttle,
  }

  var cars: List<Car> = [first]
  for step in 0..step_count {
    cars.push(Car { ..first, position: next_position(cars[step], first.speed) })
  }

  cars
}

// The car at every step of a run that's steady until it passes the listener.
pub fn brake(gearbox: Gearbox, cruise: Cruise) -> List<Car> {
  var cars = hold(gearbox, cruise)
  for step in braking_step..=step_count {
    pace = max(cruise.pace - pace_lost_per_step * (step - braking_step), 0)
    is_rested = cars[step - steps_between_changes].gear == cars[step - 1].gear
    cars[step] = slowed(cars[step - 1], gearbox, pace, is_rested)
  }

  cars
}

// The car one step later, when the brakes have brought it to this pace.
fn slowed(before: Car, gearbox: Gearbox, pace: Pace, may_change: Bool) -> Car {
  var gear = before.gear, steps_left = max(before.shift_steps_left - 1, 0)
  if pace == 0 {
    steps_left = 0
  } else if may_change and gear > 0 and has_room_to_enter(gearbox, gear - 1, pace) {
    gear -= 1
    steps_left = steps_per_shift
  }

  // The blip takes the engine evenly from the last gear's speed to this one's.
  matched = revs(gearbox, gear, pace)
  gap = if steps_left > 0 { matched - revs(gearbox, gear + 1, pace) } else { 0 }
  speed = meters_a_second(pace)
  Car {
    rpm: matched - gap * steps_left / steps_per_shift,
    gear,
    speed,
    position: next_position(before, speed),
    throttle: if steps_left > 0 { blip_throttle } else { 0.0 },
    shift_steps_left: steps_left,
  }
}

// Whether a gear would turn the engine at 90% of its shift speed or less.
fn has_room_to_enter(gearbox: Gearbox, gear: Size, pace: Pace) -> Bool {
  10 * pace * gearbox.ratios[gear] <= 9 * parts_per_rpm * gearbox.shift_rpm
}
