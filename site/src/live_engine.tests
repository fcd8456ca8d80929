import test_tabs { css, wait }
import ./examples { cruiser, thunder }
import ./speaker { AudioClock }
import ./visits { FakeAudioClock, dashboard, open_with, pass }

with test_tabs, AudioClock = FakeAudioClock {}

test "a live engine follows the pedal, and falls back after a blip" {
  set_time_limit(2m)
  tab = open_with(cruiser())
  tab.click("Run it live")
  tab.type("Pedal", "50")
  wait(3s)
  expect dashboard(tab) == ["1,825 rpm", "1 of 1", "0 km/h"]
  tab.click("Blip")
  wait(300ms)
  expect dashboard(tab)[0].starts_with("2,")
  wait(4s)
  expect dashboard(tab)[0] == "1,825 rpm"
  tab.click("Switch off")
  expect not tab.is_visible("Blip")
}

test "a live engine's car stands still, even if Steady is chosen" {
  set_time_limit(2m)
  tab = open_with(thunder())
  tab.click("Steady")
  tab.click("Run it live")
  expect dashboard(tab)[1..] == ["1 of 5", "0 km/h"]
  tab.type("Pedal", "40")
  wait(3s)
  expect dashboard(tab) == ["3,011 rpm", "1 of 5", "0 km/h"]
  expect tab.texts(css(".hearing dd")) == ["0.78 s late", "0.0 semitones"]
  tab.click("Switch off")
  expect dashboard(tab) == ["6,000 rpm", "3 of 5", "120 km/h"]
}

test "the pedal stays where it was put, even for another engine, until a reload" {
  set_time_limit(2m)
  tab = open_with(thunder())
  tab.click("Run it live")
  tab.type("Pedal", "60")
  for button in ["Switch off", "V12", "Run it live"] { tab.click(button) }
  wait(3s)
  expect tab.value("Pedal") == "60" and dashboard(tab)[0] == "5,585 rpm"

  // A tab that's being left can't reach the fake clock, which the fade would read.
  tab.click("Switch off")
  pass(200ms)
  tab.reload()
  tab.click("Run it live")
  expect tab.value("Pedal") == "15"
}
