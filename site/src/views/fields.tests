import random
import test_tabs { BrowserTab, css, wait }
import ../visits { open_on_phone }

with test_tabs

// Puts a finger so far along a slider, and gives that point.
fn touch(tab: BrowserTab, slider: Str, share: F64) -> (F64, F64) {
  tab.hover(slider)
  box = tab.bounding_box(slider)
  tab.scroll_by(slider, 0.0, box.y - 400.0)
  (x, y) = (share * box.width, box.height / 2.0)
  tab.finger_down(slider, x, y)
  (x, y)
}

fn scroll_from(
  tab: BrowserTab,
  slider: Str,
  share: F64 = 0.6,
  right: F64 = 0.0,
  down: F64 = -120.0,
) {
  (x, y) = touch(tab, slider, share)
  top = tab.bounding_box(css("h1")).y
  tab.finger_move(slider, x + right, y + down)
  tab.finger_up()
  expect tab.bounding_box(css("h1")).y != top
}

fn ratios(tab: BrowserTab) -> List<Text> { List.filled_by(5, at => tab.value("Gear {at + 1}")) }

test "a swipe up from a gear's slider scrolls the page, and leaves the gears alone" {
  set_time_limit(2m)
  tab = open_on_phone()
  tab.click("Gears")
  scroll_from(tab, "Gear 5")
  expect ratios(tab) == ["118", "80", "60", "44", "37"] and tab.is_disabled("Undo")
  tab.reload()
  tab.click("Gears")
  expect ratios(tab) == ["118", "80", "60", "44", "37"]
}

test "a swipe leaves the pipes and the distance from the road alone" {
  set_time_limit(2m)
  tab = open_on_phone()
  tab.click("Pipes")
  for (slider, shown) in [("Header 1", "92 cm"), ("Muffler", "25%"), ("From the road", "10 m")] {
    scroll_from(tab, slider)
    expect tab.attribute(slider, "aria-valuetext") == shown
  }
}

test "a tap sets a slider, and a sideways drag takes it along as one step for Undo" {
  set_time_limit(2m)
  tab = open_on_phone()
  tab.click("Pipes")
  tab.tap("Muffler")
  expect tab.attribute("Muffler", "aria-valuetext") == "50%"
  wait(2s)
  (x, y) = touch(tab, "Muffler", 0.5)
  tab.finger_move("Muffler", 1.5 * x, y)
  expect tab.attribute("Muffler", "aria-valuetext") == "78%"
  tab.finger_move("Muffler", 2.0 * x + 30.0, y)
  tab.finger_up()
  expect tab.attribute("Muffler", "aria-valuetext") == "100%"
  tab.click("Undo")
  expect tab.attribute("Muffler", "aria-valuetext") == "50%"
}

// Between them, these show every kind of slider that the page has.
const screens: List<List<Text>> = [["Steady", "Pipes"], ["Gears", "Run it live"]]

// The sliders are found on the page, so one that's added later is tried too.
fn sliders(tab: BrowserTab) -> List<Text> {
  labels = tab.screen().split('<').list()[1..].map(field => Text(field.cut(':').0))
  labels.filter(label => tab.count(css("[type=range][aria-label='{label}']")) == 1)
}

// What's stored, and what these sliders hold and show.
fn snapshot(tab: BrowserTab, labels: [Text]) -> List<Text?> {
  [tab.stored(:local, "engine"), tab.stored(:local, "plan")]
    + labels.flat_map(label => [tab.value(label), tab.attribute(label, "aria-valuetext")])
}

test "no scroll from any slider changes anything, even while the finger is down" {
  set_time_limit(5m)
  tab = open_on_phone()
  tab.set_frame_rate(2)
  for button in screens[each(0..screens.size)] { tab.click(button) }
  labels = sliders(tab)
  expect labels.size == tab.count(css("[type=range]"))
  before = snapshot(tab, labels)
  var rng = random.new(1)
  for label in labels {
    (x, y) = touch(tab, label, 0.05 + 0.9 * rng.float())
    expect snapshot(tab, labels) == before

    // The finger trembles, sets off at a slant, and veers sideways once the page is moving.
    (right, down) = (80.0 * rng.float() - 40.0, if rng.below(2) == 0 { -60.0 } else { 60.0 })
    for (dx, dy) in [(4.0, 1.0), (right, down), (-3.0 * right, down)] {
      tab.finger_move(label, x + dx, y + dy)
    }

    tab.finger_up()
    expect snapshot(tab, labels) == before
  }

  expect tab.is_disabled("Undo")
}

test "a tap and a sideways drag of a finger set any slider" {
  set_time_limit(5m)
  tab = open_on_phone()
  tab.set_frame_rate(2)
  for button in screens[each(0..screens.size)] { tab.click(button) }
  for label in sliders(tab) {
    shown = tab.attribute(label, "aria-valuetext")
    (x, y) = touch(tab, label, 0.9)
    tab.finger_up()
    tapped = tab.attribute(label, "aria-valuetext")
    _ = touch(tab, label, 0.9)
    tab.finger_move(label, x / 3.0, y + 5.0)
    expect shown != tapped and tab.attribute(label, "aria-valuetext") != tapped
    tab.finger_up()
  }
}

test "a drag past the end leaves a slider there, though it was there before the finger landed" {
  set_time_limit(2m)
  tab = open_on_phone()
  tab.click("Pipes")
  tab.type("Muffler", "100")
  (x, y) = touch(tab, "Muffler", 0.88)
  tab.finger_move("Muffler", x + 90.0, y)
  tab.finger_up()
  expect tab.value("Muffler") == "100"
}

test "the mouse and the keys set a slider at once, even after a scroll from it" {
  set_time_limit(2m)
  tab = open_on_phone()
  tab.click("Pipes")
  scroll_from(tab, "Muffler")
  tab.press_in("Muffler", "right")
  expect tab.attribute("Muffler", "aria-valuetext") == "26%"
  box = tab.bounding_box("Muffler")
  tab.point_at("Muffler", box.width / 2.0, box.height / 2.0)
  tab.pointer_down()
  expect tab.attribute("Muffler", "aria-valuetext") == "50%"
  tab.point_at("Muffler", box.width + 20.0, -100.0)
  expect tab.attribute("Muffler", "aria-valuetext") == "100%"
  tab.pointer_up()
}
