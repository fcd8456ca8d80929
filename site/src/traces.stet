// One cycle of the engine's real sound, for drawing.
import ./engine { Engine }
import ./samples { sample_rate }
import ./voice { Voice }

pub const traced_rpm = 3000

const cycle_samples = sample_rate * 120 / traced_rpm
const samples_per_point = 4

// The first cycles lack the echoes of earlier ones.
const warm_up_cycles = 3

// The pressure at the end of each header, and the sound that leaves the car.
pub data Traces { headers: List<List<F64>>, voice: List<F64> }

pub fn Traces.new(engine: Engine) -> Traces {
  var voice = Voice(engine)
  for _ in 0..warm_up_cycles * cycle_samples { _ = voice.next(traced_rpm, 1.0) }

  var traces = Traces { headers: engine.cylinders.map(_ => List<F64>()), voice: [] }
  for sample in 0..cycle_samples {
    sound = voice.next(traced_rpm, 1.0)
    if sample % samples_per_point != 0 { continue }
    traces.voice.push(sound)
    for at in 0..engine.cylinders.size { traces.headers[at].push(voice.header_pressure(at)) }
  }

  traces
}
