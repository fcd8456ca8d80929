import test_tabs { BrowserTab, css, wait }
import ../examples { cruiser, long_legged }
import ../speaker { AudioClock }
import ../visits { FakeAudioClock, open_with }

with test_tabs, AudioClock = FakeAudioClock {}

fn across(tab: BrowserTab, dot: Str) -> Int {
  tab.attribute(css(".overhead .{dot}"), "cx")?.to_int() else panic("The dot has no place.")
}

test "standing back lengthens the delay" {
  // The cruiser starts 128 m up the road. That's 0.37 s away, or 0.41 s from 60 m back.
  tab = open_with(cruiser())
  expect tab.texts(css(".hearing dd")) == ["0.37 s late", "0.0 semitones"]
  expect tab.is_visible("The car starts 128 m up the road.")
  tab.type("From the road", "60")
  expect tab.texts(css(".hearing dd"))[0] == "0.41 s late"
  expect tab.attribute(css(".you"), "cy") == "151"
}

test "the car is heard behind where it is, sharp as it comes and flat as it goes" {
  set_time_limit(2m)
  tab = open_with(cruiser())
  tab.click("Drive past")
  wait(6s)
  expect across(tab, "heard") < across(tab, "car") < across(tab, "you")
  expect tab.texts(css(".hearing dd"))[1] == "+1.3 semitones"
  wait(6s)
  expect across(tab, "you") < across(tab, "heard") < across(tab, "car")
  expect tab.texts(css(".hearing dd"))[1] == "−1.2 semitones"
}

test "a ring spreads from where the car was when it set off" {
  // The oldest ring is 1.25 s old. The car has gone 31 m since, and the sound 429 m.
  tab = open_with(cruiser())
  tab.type("Time", "80")
  units_per_meter = 160.0 / 127.5
  center = tab.attribute(css(".overhead .ring:has(+ .ray)"), "cx")?.to_float() else 0.0
  radius = tab.attribute(css(".overhead .ring:has(+ .ray)"), "r")?.to_float() else 0.0
  expect ((180.0 - center) / units_per_meter).round() == 31.0
  expect (radius / units_per_meter).round() == 429.0
}

test "a steady car has no start line, and its sound is already on its way" {
  tab = open_with(long_legged())
  expect (tab.count(css(".start-line")), tab.count(css(".overhead .ring"))) == (1, 1)
  tab.click("Steady")
  tab.type("Speed slider", "350")
  expect (tab.count(css(".start-line")), tab.count(css(".overhead .ring"))) == (0, 16)

  // It's 778 m away, and is heard from 1,085 m.
  expect (across(tab, "heard"), across(tab, "car"), across(tab, "you")) == (20, 65, 180)
  expect tab.texts(css(".hearing dd")) == ["3.16 s late", "+5.8 semitones"]
}
