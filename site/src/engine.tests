import ./examples { firing_at }

fn gaps(beats: [Beat]) -> List<Int> { beats.map(beat => beat.gap) }

test "the rhythm is read in the order of the angles, and runs into the next cycle" {
  engine = firing_at([500, 40, 200])
  expect engine.firing_order() == [1, 2, 0]
  expect gaps(engine.beats()) == [160, 300, 260]
  expect gaps(engine.beats(side: :left)) == [300, 420]
  expect gaps(engine.beats(side: :right)) == [720]
}

test "cylinders may fire together, and a side may have none" {
  expect firing_at([90, 90]).beats() == [Beat { cylinders: [0, 1], angle: 90, gap: 720 }]
  expect firing_at([90, 0, 90]).beats().map(beat => beat.label()) == ["2", "1+3"]
  expect firing_at([90]).beats(side: :right).is_empty()
}

test "each cylinder has one beat, and the gaps fill the cycle" (engine: Engine) {
  beats = engine.beats()
  expect gaps(beats).sum() == 720
  for at in 0..engine.cylinders.size { expect beats.count(beat => beat.cylinders.has(at)) == 1 }
}

test "spacing evenly keeps the firing order" (engine: Engine) {
  var spaced = copy engine
  spaced.space_evenly()
  expect spaced.is_even() and spaced.firing_order() == engine.firing_order()
}

test "a new firing order keeps the rhythm" {
  var engine = firing_at([0, 100, 400])
  engine.set_firing_order([2, 0, 1])
  expect engine.angles() == [100, 400, 0]
}

test "cylinders that share an angle aren't nudged apart by a new order, and aren't even" {
  var engine = firing_at([0, 0, 360, 360])
  engine.set_firing_order([1, 0, 2, 3])
  expect engine.angles() == [0, 0, 360, 360] and engine.firing_order() == [0, 1, 2, 3]
  expect not engine.is_even() and not firing_at([0, 0]).is_even()
}

test "an even engine stays even from one cylinder to twelve and back" {
  var engine = firing_at([0])
  for step in 1..=13 {
    engine.add_cylinder()
    expect engine.is_even() and engine.cylinders.size == min(1 + step, 12)
  }

  for step in 1..=13 {
    engine.remove_cylinder()
    expect engine.is_even() and engine.cylinders.size == max(12 - step, 1)
  }
}

test "an uneven engine keeps the angles that were chosen for it" {
  var engine = firing_at([0, 359])
  engine.add_cylinder()
  expect engine.cylinders[2] == Cylinder { angle: 539, header: 60, side: :left }
  engine.remove_cylinder()
  expect engine.angles() == [0, 359]
}

test "matched headers have the average length" {
  var engine = firing_at([0, 360])
  engine.cylinders[0].header = 100
  engine.match_headers()
  expect engine.cylinders.all(cylinder => cylinder.header == 80)
}
