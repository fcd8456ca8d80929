// The runs in which the car is already moving, at a speed and in a gear that were asked for.
import ./car { Car, idle_rpm, run_seconds, steps_per_second, steps_per_shift }
import ./gearbox { Gearbox, Rpm }
import ./plan { GearNumber, Speed, highest_speed }

// A road speed in meters an hour. Whole numbers leave no rounding by which an engine that's at just
// its shift speed could count as under it.
type Pace = Int where 0 <= it <= 1000 * highest_speed

fn pace_of(speed: Speed) -> Pace { 1000 * speed }

// A pace times a ratio is an engine speed, in parts of which so many make 1 rpm.
const parts_per_rpm = 1200

const step_count = run_seconds * steps_per_second
const cruising_throttle = 0.7
const blip_throttle = 0.9

// The brakes go on as the car passes the listener, and take off 25 km/h each second.
const braking_step = 8 * steps_per_second
const pace_lost_per_step = 25_000 / steps_per_second
const steps_between_changes = steps_per_second / 2

// What's used, of the speed and the gear that were asked for.
pub type Cruise { pace: Pace, pub readonly gear: Size }

// The wheels roll two meters a turn, and a ratio is for ten turns.
spec fn is_under_shift_speed(gearbox: Gearbox, gear: Size, speed: Speed) -> Bool {
  speed * 1000 * gearbox.ratios[gear] < gearbox.shift_rpm * 60 * 2 * 10
}

fn auto_gear(gearbox: Gearbox, speed: Speed) -> Size {
  // It's the lowest gear that keeps the engine under its shift speed, or failing that, top gear.
  claim result < gearbox.ratios.size
  claim is_under_shift_speed(gearbox, result, speed) or result == gearbox.ratios.size - 1
  claim every lower in 0..result { not is_under_shift_speed(gearbox, lower, speed) }

  limit = parts_per_rpm * gearbox.shift_rpm
  gearbox.ratios.find_where(ratio => pace_of(speed) * ratio < limit) else gearbox.top_gear()
}

pub fn Cruise.new(gearbox: Gearbox, speed: Speed, chosen: GearNumber?) -> Cruise {
  spec top = gearbox.ratios.size - 1
  spec auto = auto_gear(gearbox, speed)
  claim result.gear == match chosen {
    some(number) if number - 1 > top => top
    some(number) if number - 1 >= auto => number - 1
    else => auto
  }

  // The wheels never ask the engine for more than its shift speed.
  claim result.pace * gearbox.ratios[result.gear] <= 1200 * gearbox.shift_rpm

  // The car goes slower than it was asked to only in top gear, and if it could go no faster.
  claim result.pace == 1000 * speed
    or result.pace < 1000 * speed
      and result.gear == top
      and (result.pace + 1) * gearbox.ratios[top] > 1200 * gearbox.shift_rpm

  fastest = parts_per_rpm * gearbox.shift_rpm / gearbox.ratios[gearbox.top_gear()]
  Cruise {
    pace: min(pace_of(speed), fastest),
    gear: Int(chosen else 1).clamp(auto_gear(gearbox, speed) + 1, gearbox.ratios.size) - 1,
  }
}

pub fn Cruise.is_slower_than(self, speed: Speed) -> Bool { @pace < pace_of(speed) }

pub fn Cruise.meters_a_second(self) -> F64 { meters_a_second(@pace) }

// Its speed in tenths of a km/h, rounded down.
pub fn Cruise.whole_tenths(self) -> Int { @pace / 100 }

fn meters_a_second(pace: Pace) -> F64 {
  claim result == F64(pace) / 3600.0 and 0.0 <= result <= 98.0

  F64(pace) / 3600.0
}

// Where the wheels would turn the engine below idle, the clutch slips and it idles.
fn revs(gearbox: Gearbox, gear: Size, pace: Pace) -> Rpm {
  spec idle = idle_rpm(gearbox.shift_rpm)
  spec exact = pace * gearbox.ratios[gear]
  claim if exact < 1200 * idle { result == idle } else { (1200 * result - exact).abs() <= 600 }

  of_wheels = (pace * gearbox.ratios[gear] + parts_per_rpm / 2) / parts_per_rpm
  max(of_wheels, idle_rpm(gearbox.shift_rpm))
}

// Where a car is one step later, by when it has come to this speed.
fn next_position(car: Car, speed: F64) -> F64 {
  claim if car.position >= 0.0 and 0.0 <= car.speed <= 98.0 and 0.0 <= speed <= 98.0 {
    result >= car.position
  }

  car.position + (car.speed + speed) / 2.0 / F64(steps_per_second)
}

// The car at every step of a steady run.
pub fn hold(gearbox: Gearbox, cruise: Cruise) -> List<Car> {
  claim result.size == 1301
  claim every car in result { car.position >= 0.0 and 0.0 <= car.speed <= 98.0 }

  // Nothing changes but its position.
  claim every car in result {
    car.rpm == revs(gearbox, cruise.gear, cruise.pace)
      and car.gear == cruise.gear
      and car.speed == F64(cruise.pace) / 3600.0
      and car.throttle == result[0].throttle
      and car.shift_steps_left == 0
  }

  claim every at in 1..result.size { result[at].position >= result[at - 1].position }

  first = Car {
    rpm: revs(gearbox, cruise.gear, cruise.pace),
    gear: cruise.gear,
    speed: meters_a_second(cruise.pace),
    throttle: cruising_throttle,
  }

  var cars: List<Car> = [first]
  for step in 0..step_count {
    cars.push(Car { ..first, position: next_position(cars[step], first.speed) })
  }

  cars
}

// From 8 s on it loses 25 km/h each second, until it stops.
spec fn pace_at(cruise: Cruise, step: Int) -> Int { max(cruise.pace - 250 * max(step - 800, 0), 0) }

// The gear changes only by one, downward, while the car moves. It does so as soon as the lower gear
// would be at 90% of the shift speed or less, unless it has changed in the last half second.
spec fn changes_when_due(cars: [Car], at: Int, gearbox: Gearbox, pace: Int) -> Bool {
  gear = cars[at - 1].gear
  is_due = pace > 0
    and 0 < gear < gearbox.ratios.size
    and pace * gearbox.ratios[gear - 1] <= 1080 * gearbox.shift_rpm
  cars[at].gear == gear - (if is_due and cars[at - 50].gear == gear { 1 } else { 0 })
}

// A change takes 0.12 s, and the throttle is shut but for its blip. A car that has stopped idles.
spec fn blips_or_coasts(before: Car, car: Car, gearbox: Gearbox, pace: Int) -> Bool {
  steps_left = if car.gear != before.gear { 12 } else { max(before.shift_steps_left - 1, 0) }
  car.shift_steps_left == (if pace == 0 { 0 } else { steps_left })
    and (if car.shift_steps_left > 0 { car.throttle > 0.0 } else { car.throttle == 0.0 })
    and (pace > 0 or car.rpm == idle_rpm(gearbox.shift_rpm))
}

// The car at every step of a run that's steady until it passes the listener.
pub fn brake(gearbox: Gearbox, cruise: Cruise) -> List<Car> {
  proved require cruise.gear < gearbox.ratios.size
  proved require cruise.pace * gearbox.ratios[cruise.gear] <= 1200 * gearbox.shift_rpm

  claim result.size == 1301
  claim identical(result[..800], hold(gearbox, cruise)[..800])
  claim every at, car in result { car.speed == F64(pace_at(cruise, at)) / 3600.0 }
  claim every at in 800..result.size {
    changes_when_due(result, at, gearbox, pace_at(cruise, at))
      and blips_or_coasts(result[at - 1], result[at], gearbox, pace_at(cruise, at))
  }

  claim every car in result {
    idle_rpm(gearbox.shift_rpm) <= car.rpm <= gearbox.shift_rpm and car.gear <= cruise.gear
  }

  claim every car in result { car.speed >= 0.0 }
  claim every at in 1..result.size {
    result[at].position >= result[at - 1].position and result[at].gear <= result[at - 1].gear
  }

  var cars = hold(gearbox, cruise)
  cars.truncate(braking_step)
  for step in braking_step..=step_count {
    invariant cars.size == step
    invariant every car in cars { car.position >= 0.0 and 0.0 <= car.speed <= 98.0 }
    invariant every at in 1..step { cars[at].position >= cars[at - 1].position }
    invariant every car in cars {
      idle_rpm(gearbox.shift_rpm) <= car.rpm <= gearbox.shift_rpm and car.gear <= cruise.gear
    }

    invariant pace_at(cruise, step) * gearbox.ratios[cars[step - 1].gear]
      <= 1200 * gearbox.shift_rpm
    invariant cars[step - 1].shift_steps_left <= 12
    invariant every at in 800..step { changes_when_due(cars, at, gearbox, pace_at(cruise, at)) }

    pace = max(cruise.pace - pace_lost_per_step * (step - braking_step), 0)
    is_rested = cars[step - steps_between_changes].gear == cars[step - 1].gear
    cars.push(slowed(cars[step - 1], gearbox, pace, is_rested))
  }

  cars
}

// The car one step later, when the brakes have brought it to this pace.
fn slowed(before: Car, gearbox: Gearbox, pace: Pace, may_change: Bool) -> Car {
  proved require before.gear < gearbox.ratios.size and before.shift_steps_left <= 12
  proved require pace * gearbox.ratios[before.gear] <= 1200 * gearbox.shift_rpm

  claim pace * gearbox.ratios[result.gear] <= 1200 * gearbox.shift_rpm
  claim idle_rpm(gearbox.shift_rpm) <= result.rpm <= gearbox.shift_rpm

  // Once a change is over, the engine is at the speed that the wheels give it.
  claim result.shift_steps_left > 0 or result.rpm == revs(gearbox, result.gear, pace)

  var gear = before.gear, steps_left = max(before.shift_steps_left - 1, 0)
  if pace == 0 {
    steps_left = 0
  } else if may_change and gear > 0 and has_room_to_enter(gearbox, gear - 1, pace) {
    gear -= 1
    steps_left = steps_per_shift
  }

  // The blip takes the engine evenly from the last gear's speed to this one's.
  matched = revs(gearbox, gear, pace)
  gap = if steps_left > 0 { matched - revs(gearbox, gear + 1, pace) } else { 0 }
  speed = meters_a_second(pace)
  Car {
    rpm: matched - gap * steps_left / steps_per_shift,
    gear,
    speed,
    position: next_position(before, speed),
    throttle: if steps_left > 0 { blip_throttle } else { 0.0 },
    shift_steps_left: steps_left,
  }
}

// Whether a gear would turn the engine at 90% of its shift speed or less.
fn has_room_to_enter(gearbox: Gearbox, gear: Size, pace: Pace) -> Bool {
  10 * pace * gearbox.ratios[gear] <= 9 * parts_per_rpm * gearbox.shift_rpm
}
