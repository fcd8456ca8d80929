import ./classics { Classic }
import ./examples { firing_at }

// A cycle at 3,000 rpm.
const cycle_samples = 1764

// The samples at which a pulse's steep front comes out of one header, in three cycles.
fn arrivals(edit voice: Voice, cylinder: Size) -> List<Int> {
  var found = List<Int>()
  for sample in 0..3 * cycle_samples {
    before = voice.header_pressure(cylinder)
    _ = voice.next(3000, 1.0)
    is_echo = found.last() is some(last) and sample - last < 600
    if voice.header_pressure(cylinder) - before > 0.015 and not is_echo { found.push(sample) }
  }

  found
}

// The samples at which pulses went into a header, worked out from what came out of it. This takes
// away the echoes, which at high speeds overlap the pulses.
fn pulses_behind(outlet: [F64], length: Int) -> List<Int> {
  var starts = List<Int>(), echo = 0.0, has_faded = true
  for at in length..outlet.size {
    if at >= 2 * length { echo = (echo + outlet[at - 2 * length]) / 2.0 }
    inlet = (outlet[at] + 0.6 * echo) / 0.375
    if inlet < 0.0001 { has_faded = true }
    if inlet > 0.001 and has_faded {
      starts.push(at - length)
      has_faded = false
    }
  }

  starts
}

// The samples in which a crank passes an angle, if it has one of these speeds in each.
fn passings(speeds: [Rpm], angle: Int) -> List<Int> {
  var found = List<Int>(), total = 0
  for sample, rpm in speeds {
    total += rpm
    degrees = F64(total) * 360.0 / (60.0 * 44_100.0)
    if degrees > F64(angle + 720 * found.size) { found.push(sample) }
  }

  found
}

fn expect_a_pulse_at_each_passing(engine: Engine, speeds: [Rpm], throttle: F64) {
  var voice = Voice(engine), outlets = engine.cylinders.map(_ => List<F64>())

  // The extra samples give the last pulses time to come out.
  for rpm in speeds + List.filled(200, speeds[speeds.size - 1]) {
    _ = voice.next(rpm, throttle)
    for at in 0..outlets.size { outlets[at].push(voice.header_pressure(at)) }
  }

  for at, cylinder in engine.cylinders {
    due = passings(speeds, cylinder.angle)
    found = pulses_behind(outlets[at], cylinder.header)
    expect found.size >= due.size and found[due.size..].all(sample => sample >= speeds.size)

    // A pulse that begins at the very end of a sample is too faint to find until the next.
    expect every cycle, sample in due { found[cycle] - sample is 0..=1 }
  }
}

// How much the sound moves from one sample to the next, which is mostly its high notes.
fn harshness(engine: Engine, throttle: F64) -> F64 {
  var voice = Voice(engine)
  samples = List.filled_by(5 * cycle_samples, _ => voice.next(3000, throttle))
  List.filled_by(samples.size - 1, at => (samples[at + 1] - samples[at]).abs()).sum()
}

test "each firing comes out of its own header once a cycle, later by the header's length" {
  var engine = firing_at([0, 360])
  engine.cylinders[1].header = 100
  (cylinder, first) = each((0, 60), (1, 882 + 100))
  var voice = Voice(engine)
  expect arrivals(edit voice, cylinder) == [first, first + 1764, first + 3528]
}

test "each classic's headers get one pulse a cycle, from the lowest idle to the highest speed" {
  rising = List.filled_by(30_000, at => Rpm(2000 + at * 16_000 / 29_999))
  idling = List.filled(20_000, Rpm(650))
  (speeds, throttle) = each((idling, 0.0), (rising, 1.0), (rising.reversed(), 0.0))
  expect_a_pulse_at_each_passing(each(Classic.all).engine(), speeds, throttle)
}

test "any header gets one pulse a cycle, at any speed" (engine: Engine, revs: u8, pedal: u8) {
  rpm = Rpm(650 + Int(revs) * (18_000 - 650) / 255)
  three_cycles = List.filled(3 * 120 * 44_100 / rpm, rpm)
  expect_a_pulse_at_each_passing(engine, three_cycles, F64(pedal) / 255.0)
}

test "every one of twelve headers is heard behind the car" {
  engine = Classic.v12.engine()
  var changed = copy engine
  changed.cylinders[each(0..12)].header += 20
  rpm: Rpm = each(3000, 6000, 12_000, 18_000)
  var voice = Voice(engine), other = Voice(changed)
  gaps = List.filled_by(2200, _ => voice.next(rpm, 1.0) - other.next(rpm, 1.0))
  expect gaps.any(gap => gap.abs() > 0.01)
}

test "a cylinder that's added to a running engine joins in" {
  var voice = Voice(firing_at([0]))
  expect arrivals(edit voice, 1).is_empty()
  voice.rebuild(firing_at([0, 180]))
  expect arrivals(edit voice, 1) == [501, 501 + 1764, 501 + 3528]
}

test "a cylinder that's taken out and put back brings no old pulse with it" {
  // Its last pulse is still on its way down the header when the cycle ends.
  twin = firing_at([0, 700])
  var voice = Voice(twin)
  _ = arrivals(edit voice, 1)
  voice.rebuild(firing_at([0]))
  expect arrivals(edit voice, 1).is_empty()
  voice.rebuild(twin)
  expect arrivals(edit voice, 1) == [1715 + 60, 1715 + 60 + 1764]
}

test "a header that's stretched while the engine runs doesn't give its last pulse again" {
  var engine = firing_at([0])
  engine.cylinders[0].header = 20
  var voice = Voice(engine), pulses = 0, has_fallen = true

  // This is one cycle at 18,000 rpm. The pulse is long gone by the 120th sample.
  for sample in 0..294 {
    if sample == 120 {
      engine.cylinders[0].header = 160
      voice.rebuild(engine)
    }

    _ = voice.next(18_000, 1.0)
    if voice.header_pressure(0) < 0.0 { has_fallen = true }
    if voice.header_pressure(0) > 0.15 and has_fallen {
      pulses += 1
      has_fallen = false
    }
  }

  expect pulses == 1
}

test "rebuilding an engine as it is, as each frame does, changes nothing" (engine: Engine) {
  var left_alone = Voice(engine), rebuilt = Voice(engine)
  for _ in 0..10 {
    rebuilt.rebuild(engine)
    for _ in 0..128 { expect rebuilt.next(9000, 1.0) == left_alone.next(9000, 1.0) }
  }
}

test "the first sound has been through a header and the tailpipe on its side" {
  var engine = firing_at([0])
  (side, delay) = each((Side.left, 60 + 150), (Side.right, 60 + 170))
  engine.cylinders[0].side = side
  var voice = Voice(engine)
  samples = List.filled_by(500, _ => voice.next(3000, 1.0))
  expect samples.find_where(sample => sample != 0.0) == delay
}

test "the muffler and a shut throttle each soften the sound" {
  open = Engine { ..firing_at([0, 360]), muffler: 0 }
  expect harshness(Engine { ..open, muffler: 100 }, 1.0) < harshness(open, 1.0) * 0.4
  expect harshness(open, 0.0) < harshness(open, 1.0) * 0.7
}

test "the far side is heard half as well as the near side" {
  left = Engine { ..firing_at([0]), right_tailpipe: 150 }
  var right = copy left
  right.cylinders[0].side = :right
  expect (harshness(left, 1.0) / harshness(right, 1.0)).is_near(0.5, 1e-9)
}
