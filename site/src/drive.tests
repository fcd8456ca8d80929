import test_tabs { BrowserTab, css, wait }
import ./examples { cruiser, firing_at, thunder }
import ./visits { FakeAudioClock, dashboard, keep_changing, open_with, pass }

with test_tabs, AudioClock = FakeAudioClock {}

test "the car drives past, and is then back on the start line" {
  set_time_limit(2m)
  tab = open_with(cruiser())
  expect dashboard(tab) == ["650 rpm", "1 of 1", "0 km/h"]
  tab.click("Drive past")
  wait(12s)
  expect dashboard(tab) == ["3,000 rpm", "1 of 1", "90 km/h"]
  wait(2s)
  expect dashboard(tab) == ["650 rpm", "1 of 1", "0 km/h"] and tab.is_visible("Drive past")
}

test "a pause holds the car, and it carries on from there" {
  set_time_limit(2m)

  // This one takes second gear after 3.76 s.
  tab = open_with(firing_at([0, 360]))
  tab.click("Drive past")
  wait(3s)
  tab.click("Pause")
  paused = dashboard(tab)
  wait(5s)
  expect dashboard(tab) == paused and paused[1] == "1 of 4"
  tab.click("Drive past")
  pass(2s)
  expect dashboard(tab)[1] == "2 of 4"
}

test "another engine takes over in the middle of a drive" {
  set_time_limit(2m)
  tab = open_with(cruiser())
  tab.click("Drive past")
  wait(8s)
  tab.click("V12")
  wait(1s)
  expect dashboard(tab)[1] == "4 of 6" and tab.is_visible("Pause")
  wait(5s)
  expect tab.is_visible("Drive past")
}

// Rolling Thunder in Steady, so many tenths of a second into a drive.
fn steady_drive(tenths: Int) -> BrowserTab {
  tab = open_with(thunder())
  tab.click("Steady")
  wait(1s)
  tab.click("Drive past")
  pass(100ms * (tenths + 1))
  expect tab.value("Time") == "{tenths}"
  tab
}

fn expect_to_roll_on(tab: BrowserTab, from: Int, to: Int) {
  for tenths in from..=to {
    pass(100ms)
    expect tab.value("Time") == "{tenths}"
  }
}

test "another run takes over in the middle of a drive, and the car doesn't wait for it" {
  set_time_limit(2m)
  tab = steady_drive(40)
  tab.click("Braking")
  expect_to_roll_on(tab, 41, 45)
  pass(5500ms)
  expect dashboard(tab)[1] == "2 of 5"
}

test "the dashboard follows another engine at once, and the drive still takes 13 seconds" {
  set_time_limit(2m)
  tab = steady_drive(20)
  tab.click("V12")
  expect dashboard(tab)[0] == "7,200 rpm"
  expect_to_roll_on(tab, 21, 129)
  pass(200ms)
  expect tab.is_visible("Drive past")
}

test "the dashboard follows another gear at once" {
  set_time_limit(2m)
  tab = steady_drive(20)
  tab.type("Gear", "5")
  expect dashboard(tab) == ["3,700 rpm", "5 of 5", "120 km/h"]
  expect_to_roll_on(tab, 21, 25)
}

test "the car keeps going while a pipe is dragged" {
  set_time_limit(2m)
  tab = steady_drive(10)
  tab.click("Pipes")
  for notch in 1..=11 {
    tab.type("Left tailpipe", "{210 - 10 * notch}")
    expect_to_roll_on(tab, 10 + notch, 10 + notch)
  }
}

test "after a pause or a move along the tape, the car waits for the latest recording" {
  set_time_limit(2m)
  tab = steady_drive(20)
  tab.click("V12")
  if each(true, false) {
    tab.click("Pause")
    tab.click("Drive past")
  } else {
    tab.type("Time", "110")
  }

  held = tab.value("Time")
  keep_changing(tab)
  expect tab.value("Time") == held and tab.is_visible("Pause")
  pass(500ms)
  expect tab.value("Time") != held
}

test "a drive ends at the end of the tape, though the latest recording isn't ready" {
  set_time_limit(2m)
  tab = steady_drive(10)
  if each(true, false) {
    tab.type("Time", "125")
    pass(200ms)
    keep_changing(tab)
  } else {
    tab.click("V12")
    tab.type("Time", "130")
  }

  expect tab.is_visible("Drive past") and tab.value("Time") == "0"
}

test "a move along the tape switches the live engine off, and a drive goes on from there" {
  set_time_limit(2m)
  tab = open_with(thunder())
  tab.click("Steady")
  tab.click("Run it live")
  tab.type("Time", "50")
  pass(1s)
  expect tab.is_visible("Drive past") and tab.is_visible("Run it live")
  expect tab.value("Time") == "50" and dashboard(tab) == ["6,000 rpm", "3 of 5", "120 km/h"]
  tab.click("Drive past")
  pass(200ms)
  expect_to_roll_on(tab, 52, 55)
}

test "a drive that's begun at the end of the tape starts from the line" {
  set_time_limit(2m)
  tab = open_with(cruiser())
  tab.type("Time", "130")
  tab.click("Drive past")
  wait(1s)
  expect tab.is_visible("Pause") and dashboard(tab)[2] == "0 km/h"
}

test "the car waits for speakers that are slow to wake, and for their sound to reach the ear"
    with AudioClock = FakeAudioClock { wakes_at: Clock.now() + 2s, seconds_to_ear: 0.5 } {
  set_time_limit(2m)
  tab = open_with(cruiser())
  tab.click("Drive past")
  wait(2s)
  expect tab.value("Time") == "0" and tab.is_visible("Pause")
  pass(2s)

  // The latest frame was at 3.9 s.
  expect tab.value("Time") == "14"
}

test "a change before the speakers have woken makes the car wait for the latest recording"
    with AudioClock = FakeAudioClock { wakes_at: Clock.now() + 2s } {
  set_time_limit(2m)
  tab = open_with(cruiser())
  pass(1s)
  tab.click("Drive past")
  pass(500ms)
  keep_changing(tab)
  expect tab.value("Time") == "0"
  pass(500ms)
  expect tab.value("Time") != "0"
}

test "the next sound waits under a tenth of a second for the last to die away" {
  set_time_limit(2m)
  tab = steady_drive(10)
  if each(true, false) {
    tab.click("Run it live")
    pass(500ms)
    tab.click("Drive past")
  } else {
    tab.type("Time", "0")
  }

  tab.set_frame_rate(50)
  for _ in 0..30 { wait(10ms) }
  expect tab.value("Time") == "2"
}
