import ./plan { Plan }
import ./trip { Trip }

fn order(classic: Classic) -> Text {
  classic.engine().firing_order().map(at => "{at + 1}").join("-")
}

fn gaps(classic: Classic, side: Side?) -> List<Int> {
  classic.engine().beats(side: side).map(beat => beat.gap)
}

test "the classics fire in their textbook orders" {
  expect order(:four) == "1-2-4-3"
  expect order(:boxer) == "1-3-2-4"
  expect order(:five) == "1-2-4-5-3"
  expect order(:six) == "1-5-3-6-2-4"
  expect order(:cross_plane) == "1-8-4-3-6-5-7-2"
}

test "their rhythms are as their stories say" {
  expect Classic.all.filter(classic => not classic.engine().is_even()) == [:v_twin]
  expect gaps(:v_twin, none) == [315, 405]
  expect gaps(:six, :left) == [240, 240, 240]
  expect gaps(:cross_plane, :left) == [270, 180, 90, 180]
  expect gaps(:flat_plane, :left) == [180, 180, 180, 180]
}

test "each shifts on its way, but not so near the listener as to hide the falling pitch" {
  times = Trip(each(Classic.all).engine(), Plan { setback: 10 }).shift_times()
  expect times.size >= 3
  expect times.filter(time => 7.2 < time < 8.8) == []
}

test "an engine that's dreamed up has several cylinders, and gets out of first gear" (seed: u32) {
  engine = dream_up(seed)
  expect engine.cylinders.size >= 2
    and not Trip(engine, Plan { setback: 10 }).shift_times().is_empty()
}

test "a surprise is known for one until any part of it is changed" (seed: u32) {
  var engine = dream_up(seed)
  expect is_dreamed_up(engine)
  match each(0..7) {
    0 => engine.name = "Odd"
    1 => engine.cylinders[0].angle += 1
    2 => engine.cylinders[1].header += 1
    3 => engine.left_tailpipe += 1
    4 => engine.right_tailpipe -= 1
    5 => engine.muffler += 1
    else => engine.gearbox.shift_rpm += 100
  }

  expect not is_dreamed_up(engine)
}
