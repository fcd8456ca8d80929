// The trip as the listener's two ears hear it. Nothing here shifts a pitch. Each ear hears the
// voice as it was when the sound set off, and the pitch falls because that delay shrinks and then
// grows.
import ./car { car_at, run_seconds }
import ./engine { Engine }
import ./filters { LowPass }
import ./level { Level, ceiling, limit }
import ./plan { Plan }
import ./samples { in_seconds, peak, sample_rate }
import ./trip { Spot, Trip, cars_of }
import ./voice { Voice }

const sample_count = run_seconds * sample_rate

// A route's delay is worked out once for this many samples, and changes steadily in between.
const block_size = 63

const half_head_meters = 0.09
const wall_meters = 14.0

// The loudest moment is brought to this before the limiter, which rounds it off to 87% of the
// ceiling.
const loudest = 1.8
const fade_in_samples = sample_rate / 20
const fade_out_samples = sample_rate

pub data Recording { left: List<Level>, right: List<Level> } where left.size == right.size

pub fn record(engine: Engine, plan: Plan) -> Recording {
  claim before sound_at_car(sounded, trip) {
    sounded == engine and identical(trip.cars, cars_of(engine, plan))
  }

  trip = Trip(engine, plan)
  source = sound_at_car(engine, trip)
  (left, right) = (sound_at_ear(source, trip, -1.0), sound_at_ear(source, trip, 1.0))
  gain = loudest / max(peak(left), peak(right))
  Recording { left: to_levels(left, gain), right: to_levels(right, gain) }
}

// The loudest level in each of so many equal parts of a channel, as a share of the ceiling.
pub fn outline(levels: [Level], parts: Int) -> List<F64> {
  List.filled_by(parts, part => {
    var most = 0
    for level in levels[part * levels.size / parts..(part + 1) * levels.size / parts] {
      most = max(most, Int(level).abs())
    }

    F64(most) / F64(ceiling)
  })
}

// The sound at the car begins this many samples before the recording does.
fn early_samples(trip: Trip) -> Int { trip.head_start() * sample_rate }

fn sound_at_car(engine: Engine, trip: Trip) -> List<F64> {
  claim before Voice.new(voiced) { voiced == engine }
  claim if succeeds { Voice.next.calls.size == early_samples(trip) + sample_count }

  // Each sample is made at the engine speed and the throttle that the driver has at that instant.
  claim before Voice.next(_, rpm, throttle) {
    car = car_at(trip.cars, F64(Voice.next.calls.size - early_samples(trip)) / F64(sample_rate))
    rpm == car.rpm and identical(throttle, car.throttle)
  }

  var voice = Voice(engine)
  early = early_samples(trip)
  List.filled_by(early + sample_count, sample => {
    car = trip.car(in_seconds(sample - early))
    voice.next(car.rpm, car.throttle)
  })
}

// The car comes from the left, so `facing` is -1 for the left ear and 1 for the right.
fn sound_at_ear(source: [F64], trip: Trip, facing: F64) -> List<F64> {
  ear = Spot { ..trip.listener, along: trip.listener.along + facing * half_head_meters }

  // An echo from the wall across the road is what the ear's mirror image behind it would hear.
  mirrored = Spot { ..ear, aside: -ear.aside - 2.0 * wall_meters }

  var sound = List.filled(sample_count, 0.0)
  add_route(edit sound, source, trip, Route { spot: ear, facing, share: 1.0 })
  add_route(edit sound, source, trip, Route { spot: mirrored, facing, share: 0.25 })
  sound
}

// One way for the sound to reach an ear.
data Route { spot: Spot, facing: F64, share: F64 }

// Which sample of the source is arriving by a route, how loud it is, and how much treble is left.
data Arrival { place: F64, gain: F64, cutoff_hertz: F64 }

fn Route.arrival(self, trip: Trip, sample: Int) -> Arrival {
  sent = trip.sent_time(@spot, in_seconds(sample))
  distance = trip.distance(@spot, sent)
  toward_ear = @facing * (trip.car(sent).position - @spot.along) / distance
  Arrival {
    place: sent * F64(sample_rate) + F64(early_samples(trip)),
    // In the open the power would be 1, but then small speakers would lose the start of the run.
    gain: @share * (1.0 + 0.45 * toward_ear) / distance.pow(0.6),
    cutoff_hertz: 16_000.0 / (1.0 + distance / 40.0),
  }
}

fn add_route(edit sound: [F64], source: [F64], trip: Trip, route: Route) {
  var from = route.arrival(trip, 0), air = LowPass(from.cutoff_hertz)
  for start in 0..sample_count by block_size {
    to = route.arrival(trip, start + block_size)
    air.tune(to.cutoff_hertz)
    for offset in 0..block_size {
      share = F64(offset) / F64(block_size)
      value = read_between(source, from.place + (to.place - from.place) * share)
      sound[start + offset] += air.pass(value) * (from.gain + (to.gain - from.gain) * share)
    }

    from = to
  }
}

// Reads between two samples, on a Catmull-Rom curve through their neighbors. There's silence before
// the sound's start.
fn read_between(sound: [F64], place: F64) -> F64 {
  at = place.floor().to_int_clamped(0, sound.size)
  if at < 1 or at + 2 >= sound.size { return 0.0 }
  (a, b, c, d) = (sound[at - 1], sound[at], sound[at + 1], sound[at + 2])
  t = place - F64(at)
  b + 0.5 * t * (c - a + t * (2.0 * a - 5.0 * b + 4.0 * c - d + t * (3.0 * (b - c) + d - a)))
}

fn to_levels(sound: [F64], gain: F64) -> List<Level> {
  List.filled_by(sample_count, at => {
    fade = min(F64(at) / F64(fade_in_samples), F64(sample_count - 1 - at) / F64(fade_out_samples))
    limit(sound[at] * gain * min(fade, 1.0))
  })
}
