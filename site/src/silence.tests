import test_tabs { wait }
import ./examples { cruiser }
import ./visits { FakeAudioClock, keep_changing, open_with, pass }

with test_tabs, AudioClock = FakeAudioClock {}

const waiting = "The sound is waiting for the browser or the speakers."

test "if the audio doesn't start, a notice says so until it does, and the car waits on the line"
    with AudioClock = FakeAudioClock { wakes_at: Clock.now() + 6s } {
  set_time_limit(2m)
  tab = open_with(cruiser())
  pass(1s)
  tab.click("Drive past")
  pass(2s)
  expect not tab.is_visible(waiting)
  pass(2s)
  expect tab.is_visible(waiting) and tab.value("Time") == "0"
  pass(1300ms)
  expect not tab.is_visible(waiting)

  // The sound has run for 1 s, and the latest frame was at 0.9 s.
  pass(700ms)
  expect tab.value("Time") == "9"
}

test "a live engine that's silent gets the notice too, until it's switched off"
    with AudioClock = FakeAudioClock { wakes_at: Clock.now() + 1h } {
  set_time_limit(2m)
  tab = open_with(cruiser())
  tab.click("Run it live")
  pass(2s)
  expect not tab.is_visible(waiting)
  pass(2s)
  expect tab.is_visible(waiting)
  tab.click("Switch off")
  expect not tab.is_visible(waiting)
}

test "in either mode, the notice shows just while the audio has stood still for three seconds"
    with AudioClock = FakeAudioClock {
      wakes_at: Clock.now(),
      stalls: [(0s, 1s), (1500ms, 4200ms), (4500ms, 9s), (10s, 14s)],
    } {
  set_time_limit(3m)
  tab = open_with(cruiser())
  tab.set_frame_rate(1)
  tab.click(each("Drive past", "Run it live"))

  // It looks every half second, and never within 0.2 s of a change.
  var seen = ""
  pass(300ms)
  for _ in 0..30 {
    seen.add(if tab.is_visible(waiting) { "!" } else { "." })
    pass(500ms)
  }

  expect seen == "...............!!!........!!.."
}

test "with working audio there's no notice, in a whole drive or in a long pause" {
  set_time_limit(3m)
  tab = open_with(cruiser())
  tab.set_frame_rate(1)
  always(
    () => not tab.is_visible(waiting),
    () => {
      tab.click("Drive past")
      pass(5s)
      tab.click("Pause")
      wait(10s)
      tab.click("Drive past")
      pass(11s)
    },
  )

  expect tab.is_visible("Drive past")
}

test "making a recording doesn't count toward the notice, or take it away"
    with AudioClock = FakeAudioClock { wakes_at: Clock.now() + 1h } {
  set_time_limit(3m)
  tab = open_with(cruiser())
  tab.set_frame_rate(1)
  tab.click("Drive past")

  // No recording is ready while a slider keeps moving.
  for meters in 11..50 {
    tab.type("From the road", "{meters}")
    wait(100ms)
  }

  pass(2500ms)
  expect not tab.is_visible(waiting)
  pass(1s)
  always(
    () => tab.is_visible(waiting),
    () => {
      tab.click("V-twin")
      pass(1s)
    },
  )
}

test "audio that stalls under the old sound holds the car and gets the notice, whatever is changed"
    with AudioClock = FakeAudioClock { wakes_at: Clock.now(), stalls: [(2s, 1h)] } {
  set_time_limit(3m)
  tab = open_with(cruiser())
  pass(1s)
  tab.click("Drive past")
  pass(1200ms)
  for _ in 0..4 { keep_changing(tab) }
  expect tab.is_visible(waiting) and tab.value("Time") == "10"
}

test "a pause clears the notice, and no number of tries moves the car in silence"
    with AudioClock = FakeAudioClock { wakes_at: Clock.now() + 1h } {
  set_time_limit(3m)
  tab = open_with(cruiser())
  tab.click("Drive past")
  pass(4s)
  expect tab.is_visible(waiting)
  for _ in 0..4 {
    tab.click("Pause")
    expect not tab.is_visible(waiting)
    tab.click("Drive past")
    pass(500ms)
    expect not tab.is_visible(waiting)
  }

  expect tab.value("Time") == "0"
}
