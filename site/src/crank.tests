// Turns to the end of the cycle, and lists each firing as its sample and its cylinder.
fn finish_cycle(edit crank: Crank, rpm: Rpm) -> List<(Int, Int)> {
  var firings = List<(Int, Int)>(), sample = 0
  loop {
    crank.turn(rpm)
    for at in 0..crank.angles.size {
      if crank.fires(at) { firings.push((sample, at)) }
    }

    if crank.has_ended_cycle() { return firings }
    sample += 1
  }
}

test "cylinders fire at their angles" {
  // A cycle at 3,000 rpm takes 40 ms, which is 1,764 samples.
  var crank = Crank([360, 0, 719, 360])
  for _ in 0..3 {
    expect finish_cycle(edit crank, 3000) == [(0, 1), (882, 0), (882, 3), (1761, 2)]
  }
}

test "the first and last degrees fire once when a sample spans several degrees" {
  var crank = Crank([0, 1, 718, 719])
  for rpm in 17_900..=18_000 {
    expect finish_cycle(edit crank, rpm).map(firing => firing.1) == [0, 1, 2, 3]
  }
}

test "angles that are changed in the middle of a cycle wait for the next" {
  var crank = Crank([0, 360])
  for _ in 0..441 { crank.turn(3000) }
  crank.retime([540, 0, 180])
  expect finish_cycle(edit crank, 3000) == [(441, 1)]
  expect finish_cycle(edit crank, 3000) == [(0, 1), (441, 2), (1323, 0)]
}
