import test_tabs { BrowserTab, css, wait }
import ../engine { Angle }
import ../examples { firing_at }
import ../visits { open_with }

with test_tabs

fn angles(tab: BrowserTab) -> Text {
  List.filled_by(tab.count(css(".timing")), at => tab.value("Angle of cylinder {at + 1}")).join(" ")
}

fn order(tab: BrowserTab) -> Text { tab.texts(css(".order .cylinder-number")).join("-") }

test "cylinders are added up to twelve, and removed down to one" {
  tab = open_with(firing_at([0, 360]))
  tab.click("Remove a cylinder")
  expect tab.is_visible("1 cylinder") and tab.is_disabled("Remove a cylinder")
  for _ in 0..2 { tab.click("Add a cylinder") }
  expect angles(tab) == "0 480 240" and order(tab) == "1-3-2"
  for _ in 0..9 { tab.click("Add a cylinder") }
  expect tab.is_visible("12 cylinders") and tab.is_disabled("Add a cylinder")
}

test "a typed angle moves the knob, and the engine can be evened out again" {
  tab = open_with(firing_at([0, 240, 480]))
  expect tab.is_disabled("Space evenly")
  tab.type("Angle of cylinder 3", "90")
  tab.press("enter")
  expect tab.attribute(css(".knob", text: "3"), "transform") == "translate(83.4 -83.4)"
  tab.click("Space evenly")
  expect angles(tab) == "0 480 240"
}

test "an angle that makes no sense changes nothing" {
  tab = open_with(firing_at([0, 360]))
  tab.type("Angle of cylinder 2", each("720", "-5", "", "1.5"))
  tab.press("tab")
  expect tab.is_disabled("Undo")
  expect angles(tab) == "0 360"
}

test "a drag round the dial is one step to undo, and ends when the knob is let go" {
  tab = open_with(firing_at([0, 360]))
  tab.point_at(css(".dial"), 0.0, 118.0)
  tab.pointer_down()
  tab.point_at(css(".dial"), -100.0, 100.0)
  tab.point_at(css(".dial"), -140.0, 0.0)
  tab.pointer_up()
  tab.point_at(css(".dial"), 100.0, 0.0)
  expect angles(tab) == "0 540"
  tab.click("Undo")
  expect angles(tab) == "0 360" and tab.is_disabled("Undo")
  tab.click("Redo")
  expect angles(tab) == "0 540"
}

test "a touch that's interrupted lets go of the knob" {
  tab = open_with(firing_at([0, 360]))
  tab.finger_down(css(".dial"), 0.0, 118.0)
  tab.finger_move(css(".dial"), 118.0, 0.0)
  tab.cancel_touch()
  tab.finger_down(css(".dial"), -60.0, 0.0)
  tab.finger_move(css(".dial"), -60.0, 60.0)
  expect angles(tab) == "0 180"
}

test "dragging the firing order deals out the same angles" {
  tab = open_with(firing_at([0, 100, 400]))
  tab.drag(css(".order .cylinder-number", text: "3"), css(".order .cylinder-number", text: "1"))
  wait(1s)
  expect (order(tab), angles(tab)) == ("3-1-2", "100 400 0")
}

test "a change straight after Undo can be undone too" {
  tab = open_with(firing_at([0]))
  for name in ["Mole", "Vole"] {
    tab.type("Name", name)
    tab.click("Undo")
    expect tab.value("Name") == "Test"
  }
}

test "a cylinder that's undone in the middle of its drag is let go" {
  tab = open_with(firing_at([0]))
  tab.click("Add a cylinder")
  tab.point_at(css(".dial"), 0.0, 118.0)
  tab.pointer_down()
  tab.press("ctrl+z")
  tab.point_at(css(".dial"), 300.0, 0.0)
  tab.pointer_up()
  expect angles(tab) == "0"
  tab.press("ctrl+shift+z")
  tab.point_at(css(".dial"), 100.0, 0.0)
  expect angles(tab) == "0 360"
}

test "the line about ties doesn't move Keep it from under the press that brings the line" {
  set_time_limit(2m)
  tab = open_with(firing_at(List.filled_by(12, at => Angle(60 * at))))
  tab.resize(each(1280, 340), 900)

  // A typed angle takes effect when the press takes the focus away.
  tab.type("Angle of cylinder 2", each("5", "0"))
  tab.point_at("Keep it", 12.0, 12.0)
  tab.pointer_down()
  wait(100ms)
  tab.pointer_up()
  expect tab.is_visible("In your garage")
}
