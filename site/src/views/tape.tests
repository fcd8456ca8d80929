import test_tabs { BrowserTab, css, wait }
import ../classics { Classic }
import ../engine { Engine }
import ../examples { cruiser, firing_at, long_legged, thunder }
import ../gearbox { Gearbox }
import ../plan { Plan }
import ../recording { record }
import ../speaker { AudioClock }
import ../visits { FakeAudioClock, dashboard, open_with, pass }

with test_tabs, AudioClock = FakeAudioClock {}

// How far above the bottom of the tape a line is, at a whole second.
fn height_at(tab: BrowserTab, line: Str, second: Int) -> F64? {
  path = try tab.attribute(css(line), "d")
  after = try path.cut_text("L{second * 100} ").1
  100.0 - try after.cut('L').0.to_float()
}

test "the tape says and shows how far the pitch falls" {
  tab = open_with(cruiser())
  expect tab.texts(css(".summary")) == [
    "It passes at 90 km/h in gear 1, up to 1.3 semitones sharp as it comes and 1.2 flat as it goes. "
      + "From 7 s to 9 s, revs included, the pitch falls 2.3 semitones.",
  ]

  // The lines go from 16 to 84. The idle of 650 rpm is 26.5 semitones below the driver's 3,000, and
  // the highest pitch is 1.3 above it, so a semitone is 2.45 high.
  expect height_at(tab, ".at-ear", 5)?.round() == 84.0
  expect height_at(tab, ".in-car", 5)?.round() == 81.0
  expect height_at(tab, ".in-car", 12)?.round() == 81.0
  expect height_at(tab, ".at-ear", 12)?.round() == 78.0
  expect tab.texts(css(".scale span")) == ["0", "−6", "−12", "−18", "−24"]
}

test "in Steady the fall spans over a third of the tape, and can be read from the scale" {
  tab = open_with(thunder())
  tab.click("Steady")
  expect tab.has_text(css(".summary"), "the pitch falls 3.2 semitones.")
  expect tab.texts(css(".scale span")) == ["+1", "0", "−1"]

  // The lines go from 1.77 semitones sharp to 1.60 flat, so a semitone is 20.2 high.
  expect tab.attribute(css(".scale span", text: "+1"), "style") == "top: 31.5%;"
  expect tab.attribute(css(".scale span", text: "0"), "style") == "top: 51.7%;"
  expect height_at(tab, ".in-car", 7)?.round_to(1) == 48.3
  fall = (height_at(tab, ".at-ear", 7) else 0.0) - (height_at(tab, ".at-ear", 9) else 100.0)
  expect fall.round() == 65.0
}

test "any run's scale has from two to six numbers, and its lines stay on the tape" (
  engine: Engine,
  plan: Plan,
) {
  trip = Trip(engine, plan)
  pitches = Pitches(trip, List.filled_by(points, at => trip.heard(time_of(at))))
  expect 2 <= pitches.ticks().size <= 6 and pitches.ticks().has(0.0)
  for pitch in pitches.in_car + pitches.at_ear { expect 16.0 <= pitches.y(pitch) <= 84.0 }
}

fn said_of_pitch(engine: Engine, plan: Plan) -> Text { fall_or_rise(Trip(engine, plan)) }

test said_of_pitch {
  thunder(), Plan {}                                       => "falls 0.7"
  thunder(), Plan { setback: 60 }                          => "rises 1.1"
  thunder(), Plan { run: :steady }                         => "falls 3.2"
  thunder(), Plan { run: :steady, setback: 60 }            => "falls 1.6"
  long_legged(), Plan { run: :steady, speed: 300 }         => "falls 8.5"
  thunder(), Plan { run: :steady, speed: 20, setback: 60 } => "falls 0.1"
}

test "a change that's too small to show is neither a fall nor a rise" {
  crawler = Engine { ..cruiser(), gearbox: Gearbox([240], 3000) }
  expect said_of_pitch(crawler, Plan { run: :steady, setback: 60 }) == "changes by 0.0"
}

test "a gear change is marked where the dashboard shows it" {
  tab = open_with(firing_at([0, 360]))
  expect tab.texts(css(".shift")) == ["2", "3", "4"]
  expect tab.attribute(css(".change:first-of-type"), "style") == "left: 29%;"
  tab.type("Time", "37")
  expect dashboard(tab)[1] == "1 of 4"
  tab.type("Time", "38")
  expect dashboard(tab)[1] == "2 of 4"
}

// Each number is whole, within the tape, clear of the last, and near its own mark.
fn expect_legible(tab: BrowserTab, numbers: List<Text>, leeway: F64) {
  expect tab.texts(css(".shift")) == numbers
  tape = tab.bounding_box(css(".tape"))
  var taken_to = tape.x
  for at, number in numbers {
    label = tab.bounding_box(css(".shift", text: number))
    mark = tab.bounding_box(css(".change:nth-of-type({at + 1})"))
    expect label.x >= taken_to and not tab.overflows_horizontally(css(".shift", text: number))
    expect (label.x + label.width / 2.0).is_near(mark.x, leeway)
    taken_to = label.x + label.width
  }

  expect taken_to <= tape.x + tape.width - 3.0
}

test "on a phone, close changes' numbers stand apart, and one near the end is whole" {
  set_time_limit(2m)
  tab = open_with(Engine { ..thunder(), gearbox: Gearbox([100, 99, 98, 97, 40], 6000) })
  expect_legible(tab, ["2", "3", "4", "5"], 0.1)
  tab.resize(375, 800)
  expect_legible(tab, ["2", "3", "4", "5"], 30.0)
  tab.click("Braking")
  tab.type("Speed slider", "180")
  expect tab.attribute(css(".change"), "style") == "left: 96.4%;"
  expect_legible(tab, ["4"], 0.1)
}

test "seven close gears' numbers are all legible on the narrowest phone" {
  set_time_limit(2m)
  tab = open_with(Engine { ..thunder(), gearbox: Gearbox([100, 99, 98, 97, 96, 95, 94], 6000) })
  tab.resize(320, 800)
  expect_legible(tab, ["2", "3", "4", "5", "6", "7"], 50.0)
}

test "numbers that crowd the end of the tape all move back from it" {
  set_time_limit(2m)
  tab = open_with(Engine { ..thunder(), gearbox: Gearbox([31, 30, 29, 20], 6000) })
  tab.resize(320, 800)
  tab.click("Braking")
  tab.type("Speed slider", "320")
  expect tab.attribute(css(".change:nth-of-type(3)"), "style") == "left: 99%;"
  expect_legible(tab, ["3", "2", "1"], 20.0)
}

test "the car is level with the listener where the tape says that it passes" {
  tab = open_with(cruiser())
  tab.type("Time", "80")
  expect tab.attribute(css(".playhead"), "style") == tab.attribute(css(".passing"), "style")
  expect tab.attribute(css(".car"), "cx") == tab.attribute(css(".you"), "cx")
  expect tab.attribute(css(".roadside .listener"), "transform") == "translate(450 320)"
}

test "moving along the tape during a drive carries on from there" {
  set_time_limit(2m)
  tab = open_with(cruiser())
  tab.click("Drive past")
  wait(1s)
  tab.type("Time", "110")
  pass(1s)
  expect tab.is_visible("Pause")
  wait(2s)
  expect tab.is_visible("Drive past") and tab.value("Time") == "0"
}

test "a recording that's saved straight after a change is of the new engine and place" {
  set_time_limit(2m)
  tab = open_with(cruiser())
  wait(1s)
  tab.click("V-twin")
  tab.type("From the road", "25")
  tab.click("Save recording")
  wait(1s)
  expect tab.downloads().map(file => file.name) == ["potato-potato.wav"]
  is_same =
    tab.downloads()[0].body == wav.encode(record(Classic.v_twin.engine(), Plan { setback: 25 }))
  expect is_same
}

test "choosing another engine while a recording is being saved doesn't change what's saved" {
  set_time_limit(2m)
  tab = open_with(cruiser())
  tab.click("V-twin")
  tab.click("Save recording")
  tab.click("Single")
  wait(1s)
  expect tab.downloads().map(file => file.name) == ["potato-potato.wav"]
}

test "a recording that's saved after a blend is the one that's saved after a reload" {
  set_time_limit(2m)
  tab = open_with(thunder())
  tab.click("Steady")
  tab.click("Drive past")
  wait(2s)
  tab.type("Gear", "5")
  wait(1s)
  tab.click("Save recording")
  wait(1s)

  // A tab that's being left can't reach the fake clock, which the drive's fade would read.
  tab.click("Pause")
  pass(200ms)
  tab.reload()
  tab.click("Save recording")
  wait(1s)
  is_same = tab.downloads()[0].body == tab.downloads()[1].body
  expect is_same
}

type Step = choose | rename | stand_back | change_run | undo | save

test "each press of Save recording saves what was shown at that moment, whatever is done next" {
  set_time_limit(2m)
  tab = open_with(cruiser())
  tab.click("V-twin")
  tab.type("From the road", "25")
  tab.click("Save recording")
  next = each(Step.all)
  match next {
    :choose => tab.click("Single")
    :rename => tab.type("Name", "Mole")
    :stand_back => tab.type("From the road", "60")
    :change_run => tab.click("Steady")
    :undo => tab.click("Undo")
    :save => tab.click("Save recording")
  }

  wait(1s)
  expected = wav.encode(record(Classic.v_twin.engine(), Plan { setback: 25 }))
  expect tab.downloads().size == if next == :save { 2 } else { 1 }
  for file in tab.downloads() {
    is_same = file.body == expected
    expect file.name == "potato-potato.wav" and is_same
  }
}

test "the left ear is drawn above the middle, and is the louder only until the car has passed" {
  set_time_limit(2m)
  tab = open_with(cruiser())
  wait(1s)
  for second in [5, 11] {
    left = (height_at(tab, ".loudness:first-of-type", second) else 0.0) - 50.0
    right = 50.0 - (height_at(tab, ".loudness + .loudness", second) else 100.0)
    expect left > 0.0 and right > 0.0
    expect if second < 8 { left > 2.0 * right } else { right > 2.0 * left }
  }
}

test "a recording's name has the run and the speed that was used, except for Flat out" {
  set_time_limit(3m)
  tab = open_with(thunder())
  tab.click("Steady")
  tab.click("Save recording")
  wait(1s)
  tab.type("Speed slider", "300")
  tab.click("Save recording")
  wait(1s)
  tab.click("Flat out")
  tab.click("Save recording")
  wait(1s)
  expect tab.downloads().map(file => file.name) == [
    "rolling-thunder-steady-120.wav",
    "rolling-thunder-steady-201.wav",
    "rolling-thunder.wav",
  ]

  for at, plan in [Plan { run: :steady }, Plan { run: :steady, speed: 300 }, Plan {}] {
    is_same = tab.downloads()[at].body == wav.encode(record(thunder(), plan))
    expect is_same
  }
}

test "a braking car changes down, and the tape marks each change with the gear entered" {
  set_time_limit(2m)
  tab = open_with(thunder())
  tab.click("Braking")
  expect tab.texts(css(".shift")) == ["2", "1"]
  expect tab.attribute(css(".change:first-of-type"), "style") == "left: 72.8%;"
  for (tenths, shown) in [
    ("80", "6,000 rpm, 3 of 5, 120 km/h"),
    ("90", "4,750 rpm, 3 of 5, 95 km/h"),
    ("100", "4,667 rpm, 2 of 5, 70 km/h"),
    ("128", "885 rpm, 1 of 5, 0 km/h"),
  ] {
    tab.type("Time", tenths)
    expect dashboard(tab).join(", ") == shown
  }

  tab.type("Gear", "5")
  expect tab.texts(css(".shift")) == ["4", "3", "2", "1"]
  expect tab.has_text(css(".summary"), "It passes at 120 km/h in gear 5,")
  tab.click("Save recording")
  wait(1s)
  expect tab.downloads().map(file => file.name) == ["rolling-thunder-braking-120.wav"]
}
