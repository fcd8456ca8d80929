import ./examples { firing_at }

// A cycle at 3,000 rpm.
const cycle_samples = 1764

// The samples at which a pulse's steep front comes out of one header, in three cycles.
fn arrivals(edit voice: Voice, cylinder: Size) -> List<Int> {
  var found = List<Int>()
  for sample in 0..3 * cycle_samples {
    before = voice.header_pressure(cylinder)
    _ = voice.next(3000, 1.0)
    is_echo = found.last() is some(last) and sample - last < 600
    if voice.header_pressure(cylinder) - before > 0.015 and not is_echo { found.push(sample) }
  }

  found
}

// How much the sound moves from one sample to the next, which is mostly its high notes.
fn harshness(engine: Engine, throttle: F64) -> F64 {
  var voice = Voice(engine)
  samples = List.filled_by(5 * cycle_samples, _ => voice.next(3000, throttle))
  List.filled_by(samples.size - 1, at => (samples[at + 1] - samples[at]).abs()).sum()
}

test "each firing comes out of its own header once a cycle, later by the header's length" {
  var engine = firing_at([0, 360])
  engine.cylinders[1].header = 100
  (cylinder, first) = each((0, 60), (1, 882 + 100))
  var voice = Voice(engine)
  expect arrivals(edit voice, cylinder) == [first, first + 1764, first + 3528]
}

test "a cylinder that's added to a running engine joins in" {
  var voice = Voice(firing_at([0]))
  expect arrivals(edit voice, 1).is_empty()
  voice.rebuild(firing_at([0, 180]))
  expect arrivals(edit voice, 1) == [501, 501 + 1764, 501 + 3528]
}

test "the first sound has been through a header and the tailpipe on its side" {
  var engine = firing_at([0])
  (side, delay) = each((Side.left, 60 + 150), (Side.right, 60 + 170))
  engine.cylinders[0].side = side
  var voice = Voice(engine)
  samples = List.filled_by(500, _ => voice.next(3000, 1.0))
  expect samples.find_where(sample => sample != 0.0) == delay
}

test "the muffler and a shut throttle each soften the sound" {
  open = Engine { ..firing_at([0, 360]), muffler: 0 }
  expect harshness(Engine { ..open, muffler: 100 }, 1.0) < harshness(open, 1.0) * 0.4
  expect harshness(open, 0.0) < harshness(open, 1.0) * 0.7
}

test "the far side is heard half as well as the near side" {
  left = Engine { ..firing_at([0]), right_tailpipe: 150 }
  var right = copy left
  right.cylinders[0].side = :right
  expect (harshness(left, 1.0) / harshness(right, 1.0)).is_near(0.5, 1e-9)
}
