import ./examples { thunder }
import ./words

// Rolling Thunder's pace, and its gear as the page counts it.
fn used(speed: Speed, chosen: GearNumber?) -> (Int, Int) {
  cruise = Cruise(thunder().gearbox, speed, chosen)
  (cruise.pace, cruise.gear + 1)
}

// Third gear is at just the shift speed at 124 km/h, and top gear at 201.08.
test used {
  20, none  => (20_000, 1)
  123, none => (123_000, 3)
  124, none => (124_000, 4)
  124, 3    => (124_000, 4)
  120, 1    => (120_000, 3)
  120, 5    => (120_000, 5)
  120, 7    => (120_000, 5)
  20, 5     => (20_000, 5)
  201, none => (201_000, 5)
  300, 2    => (201_081, 5)
}

test "a gearbox that's slower than the lowest setting goes as fast as it can" {
  expect Cruise(Gearbox([240], 3000), 20, each(none, some(7))) == Cruise { pace: 15_000, gear: 0 }
}

fn steady_rpm(speed: Speed, chosen: GearNumber?) -> Int {
  hold(thunder().gearbox, Cruise(thunder().gearbox, speed, chosen))[0].rpm
}

test steady_rpm {
  120, none => 6000
  123, none => 6150
  124, none => 4547
  120, 5    => 3700
  20, 5     => 885
  300, none => 6200
}

test "a car at its top speed is shown at the speed that the workshop gives for that gear" {
  for shift_rpm in 3000..=18_000 by 100 {
    for ratio in 20..=240 {
      gearbox = Gearbox([ratio], shift_rpm)
      pace = Cruise(gearbox, 350, none).pace
      if pace == 350_000 { continue }
      expect words.speed(meters_a_second(pace)) == words.speed(gearbox.top_speed(0))
    }
  }
}
