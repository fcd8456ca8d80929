import test_tabs { BrowserTab, css, open_tab }
import ../examples { thunder }
import ../visits { ask_for, chosen_run, dashboard, open_steady }

with test_tabs

fn explained(tab: BrowserTab) -> Text { tab.texts(css(".instead")).join("") }

test "Flat out is the default, and has no speed or gear to set" {
  tab = open_tab("/")
  expect chosen_run(tab) == ["Flat out"]
  expect tab.count(css(".cruising")) == 0
  tab.click("Steady")
  expect chosen_run(tab) == ["Steady"]
  expect tab.count(css(".cruising")) == 1
}

test "Steady is at first 120 km/h in Auto, from start to end" {
  set_time_limit(2m)
  tab = open_steady()
  expect tab.is_visible("The car starts 267 m up the road.") and explained(tab) == ""
  for tenths in ["0", "80", "130"] {
    tab.type("Time", tenths)
    expect dashboard(tab) == ["6,000 rpm", "3 of 5", "120 km/h"]
  }
}

test "a gear that can't be used gives way, the page says why, and the setting stays" {
  set_time_limit(2m)
  tab = open_steady()
  too_low = "Gear 1 can't keep the engine under its shift speed, so it's in gear 3."
  for (speed, gear, shown, why) in [
    (123, "Auto", "6,150 rpm, 3 of 5, 123 km/h", ""),
    (124, "Auto", "4,547 rpm, 4 of 5, 124 km/h", ""),
    (120, "5", "3,700 rpm, 5 of 5, 120 km/h", ""),
    (120, "7", "3,700 rpm, 5 of 5, 120 km/h", "This engine has no gear 7, so it's in gear 5."),
    (120, "1", "6,000 rpm, 3 of 5, 120 km/h", too_low),
    (20, "5", "885 rpm, 5 of 5, 20 km/h", ""),
    (120, "Auto", "6,000 rpm, 3 of 5, 120 km/h", ""),
  ] {
    ask_for(tab, speed, gear)
    expect dashboard(tab).join(", ") == shown and explained(tab) == why
    expect tab.value("Gear") == if gear == "Auto" { "" } else { gear }
  }
}

test "only the gears limit the speed, and the setting stays for the next engine" {
  set_time_limit(2m)
  tab = open_steady()
  tab.type("Speed slider", "300")
  expect dashboard(tab) == ["6,200 rpm", "5 of 5", "201 km/h"]
  expect explained(tab) == "The gears allow no more than 201 km/h, so that's its speed."
  expect tab.is_disabled("Undo")

  tab.click("V12")
  expect dashboard(tab) == ["8,500 rpm", "6 of 6", "255 km/h"] and tab.value("Speed") == "300"
  expect tab.count(css(".not-kept")) == 0

  tab.click("Undo")
  tab.click("Gears")
  tab.type("Gear 5", "20")
  expect dashboard(tab) == ["5,000 rpm", "5 of 5", "300 km/h"] and explained(tab) == ""
  expect tab.is_visible("The car starts 667 m up the road.")
  expect tab.texts(css(".hearing dd"))[0] == "2.57 s late"

  tab.click("Undo")
  tab.type("Speed slider", "150")
  tab.click("Redo")
  expect dashboard(tab) == ["5,500 rpm", "4 of 5", "150 km/h"] and tab.value("Gear 5") == "20"
}

test "a typed speed that's out of range, or isn't whole, isn't taken" {
  tab = open_steady()
  tab.type("Speed", each("19", "351", "99.5", ""))
  tab.press("enter")
  expect dashboard(tab) == ["6,000 rpm", "3 of 5", "120 km/h"]
}

test "the speed and the gear are both explained, if neither can be used" {
  expect explanation(thunder().gearbox, Plan { speed: 300, gear: 6 })
    == "The gears allow no more than 201 km/h, so that's its speed. "
      + "This engine has no gear 6, so it's in gear 5."
}

test "just the top speed needs no explanation, and a little more than it gets a true one" {
  expect explanation(Gearbox([40], 8500), Plan { speed: 255 }) == ""
  expect explanation(Gearbox([44], 7700), Plan { speed: 211 }).contains("than 210 km/h")
  expect explanation(Gearbox([41], 8500), Plan { speed: 249 }).contains("than 248.7 km/h")
}

test "an explanation that comes doesn't move what's below it" {
  set_time_limit(2m)
  tab = open_steady()
  tab.resize(each(340, 600, 820, 1100, 1280), 800)
  room = tab.bounding_box(css(".cruising")).height
  ask_for(tab, 300, "1")
  expect explained(tab).contains("no more") and explained(tab).contains("Gear 1")
  expect tab.bounding_box(css(".cruising")).height == room
}
