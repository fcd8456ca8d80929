import test_tabs { wait }
import ./examples { cruiser, thunder }
import ./speaker { AudioClock }
import ./visits { FakeAudioClock, dashboard, open_with, pass }

with test_tabs, AudioClock = FakeAudioClock {}

test "leaving the tab pauses the drive" {
  set_time_limit(2m)
  tab = open_with(cruiser())
  tab.click("Drive past")
  wait(7s)
  tab.hide()
  wait(20s)
  tab.show()
  expect dashboard(tab)[2] == "90 km/h" and tab.is_visible("Drive past")
}

test "driving and running live each put a stop to the other" {
  set_time_limit(2m)
  tab = open_with(cruiser())
  tab.click("Run it live")
  tab.click("Drive past")
  wait(3s)
  tab.click("Run it live")
  wait(1s)
  expect tab.is_visible("Drive past") and tab.is_visible("Switch off") and tab.value("Time") == "0"
}

test "running live takes a paused drive back to the start of the tape" {
  set_time_limit(2m)
  tab = open_with(thunder())
  pass(1s)
  tab.type("Time", "50")
  tab.click("Drive past")
  pass(1100ms)
  tab.click("Pause")
  expect tab.value("Time") == "60"
  tab.click("Run it live")
  tab.click("Switch off")
  expect tab.value("Time") == "0"
}
