// The sound at the back of the car. Each firing is a pulse, which echoes through its cylinder's
// header, then through a tailpipe, and leaves by the muffler.
import ./crank { Crank }
import ./engine { Engine, Side, most_cylinders, shortest_header, shortest_tailpipe }
import ./filters { LowPass, Noise }
import ./gearbox { Rpm }
import ./level { Pressure, soften }
import ./pipe { Pipe }
import ./samples { sample_rate }

// A pulse swells as its valve opens, and fades as its cylinder empties. These are crank degrees.
const swell_degrees = 4.0
const fade_degrees = 45.0

// The listener is on the car's right. Hearing one side better than the other is what brings out the
// burble of a V8 whose firings are even, but whose sides aren't.
table share_heard(side: Side) -> F64 {
  :left  => 0.5
  :right => 1.0
}

// A pulse's pressure is the difference between two values that die away at different rates. `count`
// is how many times it has been fired in this cycle.
type Pulse {
  slow: F64 = 0.0,
  fast: F64 = 0.0,
  slow_rate: F64 = 0.0,
  fast_rate: F64 = 0.0,
  count: ProofOnly<Int> = proof_only(0),
}

fn Pulse.fire(edit self, strength: F64, rpm: Rpm, samples_ago: F64) {
  proved require @count == 0

  degrees_per_sample = F64(rpm) * 6.0 / F64(sample_rate)
  @slow_rate = (-degrees_per_sample / fade_degrees).exp()
  @fast_rate = (-degrees_per_sample / swell_degrees).exp()
  @slow += strength * @slow_rate.pow(samples_ago)
  @fast += strength * @fast_rate.pow(samples_ago)
  @count = proof_only(@count + 1)
}

fn Pulse.next(edit self) -> F64 {
  pressure = @slow - @fast
  @slow *= @slow_rate
  @fast *= @fast_rate
  pressure
}

type Header { pulse: Pulse = Pulse {}, pipe: Pipe = Pipe(shortest_header), side: Side = :left }

// There's a header for every cylinder that could be added, so that the engine can be rebuilt while
// it runs.
pub type Voice {
  crank: Crank,
  headers: List<Header> = List.filled(most_cylinders, Header {}),
  tailpipes: List<Pipe> = List.filled(Side.all.size, Pipe(shortest_tailpipe)),
  noise: Noise = Noise(),
  gas_rush: LowPass = LowPass(2500.0),
  baffles: List<LowPass> = List.filled(2, LowPass(0.0)),
  trapped: LowPass = LowPass(140.0),
}
  claim @headers.size == most_cylinders
  claim @crank.angles.size <= most_cylinders and @crank.next_angles.size <= most_cylinders
  // A header gets its pulse on the very sample at which the crank fires its cylinder.
  claim every at in 0..@crank.angles.size { @headers[at].pulse.count == @crank.firings[at] }
  // No cycle ends with a cylinder's pulse missed or doubled.
  claim if @crank.has_ended_cycle() {
    every at in 0..@crank.angles.size { @headers[at].pulse.count == 1 }
  }

// From the next cycle on, each cylinder fires at its own angle, and into its own header.
spec fn Voice.is_built_as(self, engine: Engine) -> Bool {
  @crank.next_angles.size == engine.cylinders.size and every at, cylinder in engine.cylinders {
    @crank.next_angles[at] == cylinder.angle
      and @headers[at].pipe.length == cylinder.header
      and @headers[at].side == cylinder.side
  }
}

pub fn Voice.new(engine: Engine) -> Voice {
  claim result.crank.angles == engine.cylinders.map(cylinder => cylinder.angle)
  claim result.is_built_as(engine)

  var voice = Voice { crank: Crank(engine.angles()) }
  voice.rebuild(engine)
  voice
}

// Changes the engine without stopping it.
pub fn Voice.rebuild(edit self, engine: Engine) {
  claim @is_built_as(engine)
  claim @crank.angles == old @crank.angles and @crank.firings == old @crank.firings

  @crank.retime(engine.angles())
  for at, cylinder in engine.cylinders {
    // A header that's out of use may hold an old pulse, which would sound like a second firing.
    if at >= @crank.angles.size { @headers[at] = Header {} }
    @headers[at].pipe.length = cylinder.header
    @headers[at].side = cylinder.side
  }

  for side in Side.all { @tailpipes[Int(side)].length = engine.tailpipe(side) }

  // Each quarter of the muffler's range takes an octave off the top of the sound.
  for edit baffle in @baffles { baffle.tune(7000.0 / (F64(engine.muffler) / 25.0).exp2()) }
}

// Makes one sample. The throttle goes from 0 for shut to 1 for wide open.
pub fn Voice.next(edit self, rpm: Rpm, throttle: F64) -> F64 {
  claim Crank.turn.calls.size == 1
  claim before Crank.turn(_, speed) { speed == rpm }
  claim @crank.next_angles == old @crank.next_angles

  if @crank.has_ended_cycle() {
    for edit header in @headers { header.pulse.count = proof_only(0) }
  }

  @crank.turn(rpm)
  roughness = 1.0 + 0.7 * @gas_rush.pass(@noise.next())
  var collected = [0.0; 2]
  for at in 0..@crank.angles.size {
    edit header = @headers[at]
    if @crank.fires(at) {
      header.pulse.fire(strength(throttle, @noise.next()), rpm, @crank.lateness(at, rpm))
    }

    header.pipe.blow(soften(header.pulse.next() * roughness))
    collected[Int(header.side)] += header.pipe.outlet()
  }

  var sound = 0.0
  for side in Side.all {
    edit tailpipe = @tailpipes[Int(side)]
    tailpipe.blow(soften(2.0 * collected[Int(side)]))
    sound += share_heard(side) * tailpipe.outlet()
  }

  for edit baffle in @baffles { sound = baffle.pass(sound) }

  // A narrow opening can't pass the steady flow, or the lowest notes, on to the air.
  sound - @trapped.pass(sound)
}

// No two firings burn quite alike, and least of all with the throttle shut. Luck is from -1 to 1.
fn strength(throttle: F64, luck: F64) -> F64 {
  (0.4 + 0.6 * throttle) * (1.0 + luck * (0.25 - 0.15 * throttle))
}

// What's coming out of one cylinder's header.
pub fn Voice.header_pressure(self, cylinder: Size) -> Pressure { @headers[cylinder].pipe.outlet() }
