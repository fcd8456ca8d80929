import json

fn with_ratios(ratios: List<Ratio>) -> Gearbox { Gearbox(ratios, 6000) }

test "road speed and engine speed go together" {
  // At 10 to 1, 6,000 rpm turns the two-meter wheels ten times a second.
  gearbox = with_ratios([100, 50])
  expect gearbox.top_speed(0) == 20.0 and gearbox.top_speed(1) == 40.0
  expect gearbox.rpm_at(1, 20.0) == 3000.0
}

test "a gear pushes aside only the gears that are in its way" {
  var gearbox = with_ratios([120, 90, 60, 40])
  gearbox.set_ratio(2, 100)
  expect gearbox.ratios == [120, 101, 100, 40]
  gearbox.set_ratio(0, 20)
  expect gearbox.ratios == [23, 22, 21, 20]
  gearbox.set_ratio(3, 240)
  expect gearbox.ratios == [240, 239, 238, 237]
}

test "a new top gear is faster than the last, even at the end of the range" {
  var usual = with_ratios([120, 60]), cramped = with_ratios([21, 20])
  usual.add_gear()
  cramped.add_gear()
  expect usual.ratios == [120, 60, 50]
  expect cramped.ratios == [22, 21, 20]
}

test "there are always from one to seven gears" {
  var gearbox = with_ratios([120])
  for _ in 0..9 { gearbox.add_gear() }
  expect gearbox.ratios.size == 7
  for _ in 0..9 { gearbox.remove_gear() }
  expect gearbox.ratios == [120]
}

test "gears that are missing or out of order aren't read" {
  expect json.try_decode<Gearbox>(`{"ratios":[90,60],"shift_rpm":6000}`) == with_ratios([90, 60])
  expect json.try_decode<Gearbox>(`{"ratios":[60,90],"shift_rpm":6000}`) is none
  expect json.try_decode<Gearbox>(`{"ratios":[60,60],"shift_rpm":6000}`) is none
  expect json.try_decode<Gearbox>(`{"ratios":[],"shift_rpm":6000}`) is none
}
