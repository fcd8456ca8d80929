// One trip past the listener, and the time that its sound takes to cross the air.
import ./car { Car, car_at, idle_rpm, run_seconds, shift_times }
import ./cruise { Cruise, brake, hold }
import ./driver { go_flat_out }
import ./engine { Engine }
import ./plan { Plan }

// In meters a second.
pub const speed_of_sound = 343.0

// The listener stands wherever the car will be at this time, so slow engines get there too.
pub const passing_time = 8.0
pub const end_time = F64(run_seconds)

// A place in meters: along the road from where the run begins, and to one side of it.
pub data Spot { along: F64, aside: F64 }

pub data Trip { cars: List<Car>, listener: Spot }

// The car at every step of the run that's been chosen.
pub fn cars_of(engine: Engine, plan: Plan) -> List<Car> {
  spec shift_rpm = engine.gearbox.shift_rpm
  claim result.size == 1301
  claim if plan.run == :flat_out { identical(result, go_flat_out(engine)) }

  // Whatever is chosen, the engine stays between idle and its shift speed, in a gear that it has.
  claim every car in result {
    idle_rpm(shift_rpm) <= car.rpm <= shift_rpm and car.gear < engine.gearbox.ratios.size
  }

  // The car never goes backward.
  claim every at in 1..result.size {
    result[at].speed >= 0.0 and result[at].position >= result[at - 1].position
  }

  // Only the driver who goes flat out ever shifts up.
  claim plan.run == :flat_out
    or every at in 1..result.size { result[at].gear <= result[at - 1].gear }

  gearbox = engine.gearbox
  match plan.run {
    :flat_out => go_flat_out(engine)
    :steady => hold(gearbox, Cruise(gearbox, plan.speed, plan.gear))
    :braking => brake(gearbox, Cruise(gearbox, plan.speed, plan.gear))
  }
}

pub fn Trip.new(engine: Engine, plan: Plan) -> Trip {
  claim identical(result.cars, cars_of(engine, plan))

  cars = cars_of(engine, plan)
  listener = Spot { along: car_at(cars, passing_time).position, aside: F64(plan.setback) }
  Trip { cars, listener }
}

// The engine's rules hold at every instant: between two steps, and before the recording too.
pub proof fn revs_keep_their_limits(engine: Engine, plan: Plan, time: F64) {
  claim if cars_of(engine, plan) returns cars and car_at(cars, time) returns car {
    idle_rpm(engine.gearbox.shift_rpm) <= car.rpm <= engine.gearbox.shift_rpm
      and (plan.run != :steady or car.rpm == cars[0].rpm)
  }
}

// For how many seconds the car has been making its sound when the recording begins. At 350 km/h,
// the first echo that's heard has been 3.2 s on its way.
pub fn Trip.head_start(self) -> Size {
  if @cars[0].speed > 0.0 { 4 } else { 0 }
}

// The same listener, and a car that never leaves the place where its run begins.
pub fn Trip.standing(self) -> Trip {
  Trip { cars: List.filled(2, Car { rpm: @cars[0].rpm }), listener: @listener }
}

pub fn Trip.car(self, time: F64) -> Car { car_at(@cars, time) }

pub fn Trip.shift_times(self) -> List<F64> { shift_times(@cars) }

// The gear that it starts in, and then the one that each change enters.
pub fn Trip.gears_used(self) -> List<Size> {
  @cars.chunks_by(car => car.gear).map(stretch => stretch[0].gear)
}

pub fn Trip.distance(self, spot: Spot, time: F64) -> F64 {
  (@car(time).position - spot.along).hypot(spot.aside)
}

// When the sound that reaches a spot at `time` left the car. That depends on where the car was,
// which depends on when it left. The car is much slower than sound, so each guess leaves less than
// a third of the last one's error.
pub fn Trip.sent_time(self, spot: Spot, time: F64) -> F64 {
  var sent = time
  for _ in 0..16 { sent = time - @distance(spot, sent) / speed_of_sound }
  sent
}

// What the listener hears at one instant: the car as it was `delay` seconds ago, with its pitch
// multiplied by `pitch_ratio`.
pub data Heard { car: Car, delay: F64, pitch_ratio: F64 }

pub fn Trip.heard(self, time: F64) -> Heard {
  sent = @sent_time(@listener, time)
  car = @car(sent)
  closing_speed = car.speed * (@listener.along - car.position) / @distance(@listener, sent)
  Heard { car, delay: time - sent, pitch_ratio: speed_of_sound / (speed_of_sound - closing_speed) }
}

pub fn semitones(pitch_ratio: F64) -> F64 { 12.0 * pitch_ratio.log2() }

// The travel delay's share of the pitch.
pub fn Heard.semitones(self) -> F64 { semitones(@pitch_ratio) }

// The whole pitch, as the engine speed that it sounds like.
pub fn Heard.pitch(self) -> F64 { F64(@car.rpm) * @pitch_ratio }
