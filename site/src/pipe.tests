fn after_one_pulse(length: Length, samples: Int) -> List<F64> {
  var pipe = Pipe(length), heard = List<F64>()
  for sample in 0..samples {
    pipe.blow(if sample == 0 { 1.0 } else { 0.0 })
    heard.push(pipe.outlet())
  }

  heard
}

test "a pulse comes out after one length, and upside down after three" {
  length = each(20, 85, 300)
  heard = after_one_pulse(length, 3 * length + 1)
  expect heard[length] == 0.375 and heard[3 * length] < 0.0
  expect heard.count(pressure => pressure != 0.0) == 2
}

test "the echoes die away" (length: Length) {
  expect after_one_pulse(length, 10_000)[9000..].all(pressure => pressure.abs() < 0.0001)
}

// No engine has a shorter pipe, in which an echo would run into its pulse.
type UsualLength = Int where 20 <= it <= 300
type Changes = List<(UsualLength, u8)> where it.size <= 6

test "a pulse comes out just once, however its pipe is stretched or shortened" (
  first: UsualLength,
  changes: Changes,
) {
  var pipe = Pipe(first), heard = List<F64>()
  for (length, samples) in changes + [(first, 255), (first, 255)] {
    for _ in 0..samples {
      pipe.blow(if heard.size < 4 { 1.0 } else { 0.0 })
      heard.push(pipe.outlet())
    }

    pipe.length = length
  }

  // The pulse is 0.375, and no echo is half of that.
  var pulses = 0
  for at in 1..heard.size {
    if heard[at - 1] <= 0.3 and heard[at] > 0.3 { pulses += 1 }
  }

  expect pulses == 1
}

test "a pipe has its new length within a thirtieth of a second" (first: Length, second: Length) {
  var changed = Pipe(first), fresh = Pipe(second)
  changed.blow(0.0)
  changed.length = second
  for _ in 0..1470 { changed.blow(0.0) }
  for sample in 0..1000 {
    inlet = if sample == 0 { 1.0 } else { 0.0 }
    changed.blow(inlet)
    fresh.blow(inlet)
    expect changed.outlet() == fresh.outlet()
  }
}

test "a pipe that's blown in step with its echoes rings loudly, but levels off" {
  var pipe = Pipe(100), loudest = 0.0
  for sample in 0..50_000 {
    pipe.blow(if sample / 200 % 2 == 0 { 1.0 } else { -1.0 })
    loudest = max(loudest, pipe.outlet())
  }

  // The echoes add up to 0.375 / (1 - 0.6).
  expect loudest.is_near(0.9375, 0.0001)
}
