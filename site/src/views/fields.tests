import test_tabs { BrowserTab, css, open_blank_tab, wait }

with test_tabs

fn open_on_phone() -> BrowserTab {
  tab = open_blank_tab()
  tab.add_touch_screen()
  tab.resize(375, 740)
  tab.visit("/")
  tab.set_frame_rate(10)
  tab
}

// Puts a finger so far along a slider, and gives that point.
fn touch(tab: BrowserTab, slider: Str, share: F64) -> (F64, F64) {
  box = tab.bounding_box(slider)
  (x, y) = (share * box.width, box.height / 2.0)
  tab.finger_down(slider, x, y)
  (x, y)
}

fn scroll_from(
  tab: BrowserTab,
  slider: Str,
  share: F64 = 0.6,
  right: F64 = 0.0,
  down: F64 = -120.0,
) {
  (x, y) = touch(tab, slider, share)
  top = tab.bounding_box(css("h1")).y
  tab.finger_move(slider, x + right, y + down)
  tab.finger_up()
  expect tab.bounding_box(css("h1")).y != top
}

fn ratios(tab: BrowserTab) -> List<Text> { List.filled_by(5, at => tab.value("Gear {at + 1}")) }

test "a swipe up from a gear's slider scrolls the page, and leaves the gears alone" {
  set_time_limit(2m)
  tab = open_on_phone()
  tab.click("Gears")
  scroll_from(tab, "Gear 5")
  expect ratios(tab) == ["118", "80", "60", "44", "37"] and tab.is_disabled("Undo")
  tab.reload()
  tab.click("Gears")
  expect ratios(tab) == ["118", "80", "60", "44", "37"]
}

test "a swipe leaves the pipes and the distance from the road alone" {
  set_time_limit(2m)
  tab = open_on_phone()
  tab.click("Pipes")
  for (slider, shown) in [("Header 1", "92 cm"), ("Muffler", "25%"), ("From the road", "10 m")] {
    scroll_from(tab, slider)
    expect tab.attribute(slider, "aria-valuetext") == shown
  }
}

test "a tap sets a slider, and a sideways drag takes it along as one step for Undo" {
  set_time_limit(2m)
  tab = open_on_phone()
  tab.click("Pipes")
  tab.tap("Muffler")
  expect tab.attribute("Muffler", "aria-valuetext") == "50%"
  wait(2s)
  (x, y) = touch(tab, "Muffler", 0.5)
  tab.finger_move("Muffler", 1.5 * x, y)
  expect tab.attribute("Muffler", "aria-valuetext") == "78%"
  tab.finger_move("Muffler", 2.0 * x + 30.0, y)
  tab.finger_up()
  expect tab.attribute("Muffler", "aria-valuetext") == "100%"
  tab.click("Undo")
  expect tab.attribute("Muffler", "aria-valuetext") == "50%"
}
