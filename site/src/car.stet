// The car at one instant. Every run is a list of these, with one for each step of time.
import ./gearbox { Rpm, ShiftRpm }

pub const run_seconds = 13
pub const steps_per_second = 100
pub const step_seconds = 1.0 / F64(steps_per_second)

// How long a gear change takes, up or down.
pub const steps_per_shift = 12

// Position is in meters from where the run begins, and speed is in meters a second.
pub data Car {
  rpm: Rpm,
  gear: Size = 0,
  speed: F64 = 0.0,
  position: F64 = 0.0,
  throttle: F64 = 0.0,
  shift_steps_left: Size = 0,
}

pub fn idle_rpm(shift_rpm: ShiftRpm) -> Rpm {
  claim 650 <= result < shift_rpm

  max(shift_rpm / 7, 650)
}

// The car at any time. Before its run it goes at its first speed, so it may be standing on the
// line. After its run it stays as it ended.
pub fn car_at(cars: [Car], seconds: F64) -> Car {
  // Between two steps it's in the first one's gear, and its engine speed is between theirs.
  claim every at in 1..cars.size {
    if F64(at - 1) <= seconds * 100.0 < F64(at) {
      (from, to) = (cars[at - 1].rpm, cars[at].rpm)
      result.gear == cars[at - 1].gear and min(from, to) <= result.rpm <= max(from, to)
    }
  }

  // At any time at all, its engine speed is no lower and no higher than at some step.
  claim any car in cars { car.rpm <= result.rpm }
  claim any car in cars { car.rpm >= result.rpm }

  place = seconds * F64(steps_per_second)
  step = place.to_int_clamped(0, cars.size - 2)
  share = (place - F64(step)).clamp(0.0, 1.0)
  (before, after) = (cars[step], cars[step + 1])
  run_up = before.speed * min(seconds, 0.0)
  Car {
    ..before,
    rpm: before.rpm + (F64(after.rpm - before.rpm) * share).to_int_clamped(),
    position: before.position + (after.position - before.position) * share + run_up,
  }
}

// When each gear change began.
pub fn shift_times(cars: [Car]) -> List<F64> {
  var times = List<F64>()
  for step in 1..cars.size {
    if cars[step].gear != cars[step - 1].gear { times.push(F64(step) * step_seconds) }
  }

  times
}
