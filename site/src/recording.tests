import codec
import math { tau }
import sha256
import ./classics { Classic }
import ./examples { cruiser, firing_at, long_legged, thunder }
import ./gearbox { Gearbox }
import ./plan { Setback }
import ./wav

fn second(levels: [Level], start: Int) -> [Level] {
  levels[start * sample_rate..(start + 1) * sample_rate]
}

fn strength_at(levels: [Level], hertz: Int) -> F64 {
  var real = 0.0, imaginary = 0.0
  for at in 0..levels.size by 10 {
    phase = tau * F64(hertz) * in_seconds(at)
    real += F64(levels[at]) * phase.cos()
    imaginary += F64(levels[at]) * phase.sin()
  }

  real.hypot(imaginary)
}

fn strongest_note(levels: [Level], below: Int = 400) -> Int? {
  List.filled_by(below - 200, at => 200 + at).max_by(hertz => strength_at(levels, hertz))
}

// The note in the twentieth of a second around a time.
fn note_at(levels: [Level], seconds: F64) -> F64 {
  middle = (seconds * 44_100.0).to_int_clamped()
  F64(strongest_note(levels[middle - 1100..middle + 1100], below: 750) else 0)
}

// Its note is a tenth of its rpm, so 600 Hz when the driver shifts. The cruiser's own pipes would
// cancel that note.
fn four_speed() -> Engine {
  var engine = Engine { ..cruiser(), right_tailpipe: 30, gearbox: Gearbox([120, 80, 60, 50], 6000) }
  for edit cylinder in engine.cylinders { cylinder.header = 20 }
  engine
}

fn volume(levels: [Level]) -> Int { levels.sum(level => Int(level).abs()) / levels.size }

test "a 300 Hz engine at 25 m/s is heard at 324 Hz as it comes, and 280 Hz as it goes" {
  recording = record(cruiser(), Plan { setback: 4 })
  expect strongest_note(second(recording.left, 5)) == 324
  expect strongest_note(second(recording.right, 11)) == 280
}

test "each gear change drops the recorded pitch by the step between the gears" {
  trip = Trip(four_speed(), Plan { setback: 4 })
  left = record(four_speed(), Plan { setback: 4 }).left
  expect trip.shift_times().size == 3

  // The engine fires three times for each meter, times the gear's ratio.
  firings_per_meter = [36.0, 24.0, 18.0, 15.0]
  for at, shifted in trip.shift_times() {
    for (sent, gear) in [(shifted - 0.05, at), (shifted + 0.2, at + 1)] {
      speed = trip.car(sent).speed
      hertz = speed * firings_per_meter[gear] * 343.0 / (343.0 - speed)
      heard = sent + trip.distance(trip.listener, sent) / 343.0
      expect (note_at(left, heard) / hertz).is_near(1.0, 0.02)
    }
  }
}

test "the recorded pitch is the one that the page shows, all the way through the gears" {
  trip = Trip(four_speed(), Plan { setback: 10 })
  recording = record(four_speed(), Plan { setback: 10 })
  for quarter in 8..52 {
    seconds = F64(quarter) / 4.0
    heard = trip.heard(seconds)
    shown = F64(heard.car.rpm) / 10.0 * heard.pitch_ratio
    for ear in [recording.left, recording.right] {
      expect (note_at(ear, seconds) / shown).is_near(1.0, 0.02)
    }
  }
}

test "nothing is heard until the first sound has crossed the air" {
  trip = Trip(cruiser(), Plan { setback: 30 })
  travel = trip.listener.along.hypot(30.0) / 343.0
  first = record(cruiser(), Plan { setback: 30 }).left.find_where(level => level != 0)
    else panic("It's silent.")

  // The pipes add 76 samples, which is under 2 ms.
  expect travel < in_seconds(first) < travel + 0.002
}

test "the car comes from the left, is loudest as it passes, and fades away on the right" {
  Recording { left, right } = record(cruiser(), Plan { setback: 8 })
  expect volume(second(left, 5)) > 2 * volume(second(right, 5))
  expect volume(second(right, 11)) > 2 * volume(second(left, 11))
  expect volume(second(left, 7)) > volume(second(left, 5))
  expect volume(second(right, 8)) > volume(second(right, 11))
  expect right.size == 13 * 44_100 and right.last() == 0
}

test "the fiercest and the faintest engines are both plain to hear, and clear of the ceiling" {
  // All twelve fire at once, 150 times a second, into pipes that ring at that note.
  var fierce = Engine {
    ..cruiser(),
    right_tailpipe: 73,
    muffler: 0,
    gearbox: Gearbox([240], 18_000),
  }

  for edit cylinder in fierce.cylinders { (cylinder.angle, cylinder.header) = (0, 73) }
  faint = Engine { ..firing_at([0]), muffler: 100, gearbox: Gearbox([20], 3000) }

  recording = record(each(fierce, faint), Plan { setback: each(4, 60) })
  most = (recording.left + recording.right).map(level => Int(level).abs()).max() else 0
  expect most == 14_322
}

expect outline([0, 4096, -8192, 100, 0, 0], 3) == [0.25, 0.5, 0.0]

// The time of the loudest sample between two times, and its size.
fn loudest_between(sound: [F64], from: F64, to: F64) -> (F64, F64) {
  (first, last) = ((from * 44_100.0).to_int_clamped(), (to * 44_100.0).to_int_clamped())
  at = first + (sound[first..last].find_max_by(value => value.abs()) else 0)
  (in_seconds(at), sound[at].abs())
}

test "a click is heard once across the road, and again more weakly from the wall" {
  // The echo goes 14 m to the wall and back, and then as far as the click does.
  (setback, direct_ms, echo_ms) = each((10, 29.0, 111.0), (60, 175.0, 257.0))
  var click = List.filled(sample_count, 0.0)
  click[8 * sample_rate] = 1.0
  sound = sound_at_ear(click, Trip(cruiser(), Plan { setback }), each(-1.0, 1.0))

  halfway = 8.0 + (direct_ms + echo_ms) / 2000.0
  (direct_time, direct) = loudest_between(sound, 0.0, halfway)
  (echo_time, echo) = loudest_between(sound, halfway, 13.0)
  expect direct / 20.0 < echo < direct / 2.0
  expect (1000.0 * (direct_time - 8.0)).is_near(direct_ms, 1.0)
  expect (1000.0 * (echo_time - 8.0)).is_near(echo_ms, 1.0)
}

fn fingerprint(classic: Classic, setback: Setback) -> Text {
  codec.hex(sha256.sha256(wav.encode(record(classic.engine(), Plan { setback })))[..8])
}

// These were taken when Flat out was the only run, and it has to stay the same, sample for sample.
test fingerprint {
  :single, 4       => "491facf4857f4007"
  :v_twin, 10      => "a4befc4f45c58793"
  :four, 60        => "4604006f28c67e20"
  :boxer, 4        => "08277d2adcf77eb3"
  :five, 10        => "4251d6257061cb4a"
  :six, 60         => "41992a30014b54bb"
  :cross_plane, 10 => "6c8ffb07e6179bea"
  :flat_plane, 4   => "363388cdebf800f3"
  :v10, 10         => "e89506a12cd9052a"
  :v12, 60         => "d632fe391fb4ad4d"
}

// The strongest note within a tenth of a guess, in the fifth of a second around a time.
fn note_near(guess: Int, levels: [Level], seconds: F64) -> F64 {
  middle = (seconds * 44_100.0).to_int_clamped()
  notes = List.filled_by(guess / 5, at => guess * 9 / 10 + at)
  F64(notes.max_by(hertz => strength_at(levels[middle - 4410..middle + 4410], hertz)) else 0)
}

test "400 steady firings a second are recorded as 443 as the car comes, and 365 as it goes" {
  recording = record(thunder(), Plan { run: :steady })
  for ear in [recording.left, recording.right] {
    expect note_near(443, ear, 4.0).is_near(443.0, 4.0)
    expect note_near(365, ear, 11.0).is_near(365.0, 3.0)
  }
}

test "a car that starts 667 m away is in the recording at 0.5 s" {
  left = record(long_legged(), Plan { run: :steady, speed: 300 }).left
  expect note_near(440, left, 0.5).is_near(440.0, 4.0)
}

test "the fastest and farthest car is heard from the fade-in on, and so is its echo" {
  plan = Plan { run: :steady, speed: 350, setback: 60 }
  left = record(long_legged(), plan).left
  expect volume(left[2205..4410]) > volume(second(left, 1)) / 2 > 100

  // The pipes have had half a second to fill, too.
  trip = Trip(long_legged(), plan)
  echo = Route { spot: Spot { ..trip.listener, aside: -88.0 }, facing: 1.0, share: 1.0 }
  expect echo.arrival(trip, 0).place > 22_050.0
}

test "a braking car's recorded pitch is the one that the page shows, through its changes down" {
  plan = Plan { run: :braking, speed: 130 }
  (trip, left) = (Trip(four_speed(), plan), record(four_speed(), plan).left)
  expect trip.gears_used() == [3, 2, 1, 0]
  for quarter in 1..48 {
    seconds = F64(quarter) / 4.0
    heard = trip.heard(seconds)
    shown = F64(heard.car.rpm) / 10.0 * heard.pitch_ratio
    expect (note_at(left, seconds) / shown).is_near(1.0, 0.02)
  }
}
