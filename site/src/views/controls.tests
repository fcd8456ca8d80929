import test_tabs { BoundingBox, BrowserTab, css, open_tab }
import ../plan { Run }
import ../visits { open_on_phone }

with test_tabs

fn is_inside(inner: BoundingBox, outer: BoundingBox) -> Bool {
  inner.x >= outer.x
    and inner.x + inner.width <= outer.x + outer.width
    and inner.y >= outer.y
    and inner.y + inner.height <= outer.y + outer.height
}

// How much of the screen's height the bar covers, once the page is scrolled down to the dial.
fn covered(tab: BrowserTab) -> F64 {
  tab.hover(css(".dial"))
  tab.scroll_by(css(".dial"), 0.0, tab.bounding_box(css(".dial")).y)
  bar = tab.bounding_box(css(".controls"))
  (bar.y + bar.height).clamp(0.0, bar.height)
}

test "on a phone, the run's buttons lie inside their strip" {
  set_time_limit(2m)
  tab = open_on_phone()
  for run in Run.all {
    tab.click(run.label)
    strip = tab.bounding_box(css(".runs"))
    expect tab.bounding_boxes(css(".runs button")).count(it => is_inside(it, strip)) == 3
  }
}

test "the live bar covers at most a third of a phone that's held sideways, and stays on an upright one" {
  set_time_limit(2m)
  tab = open_on_phone()
  tab.click("Run it live")
  expect covered(tab) == tab.bounding_box(css(".controls")).height
  for (width, height, most) in [(640, 300, 100.0), (568, 320, 106.0)] {
    tab.resize(width, height)
    expect covered(tab) <= most
  }
}

// Each height is worked out from the bar's own, so a bar that grows is caught too.
test "at any width the bar holds its buttons, never stays over a third, and stays if there's room" {
  set_time_limit(5m)
  tab = if each(true, false) { open_on_phone() } else { open_tab("/") }
  tab.set_frame_rate(2)
  if each(true, false) { tab.click("Run it live") } else { tab.type("Name", "W".repeat(28)) }
  for width in [320, 640, 641, 768, 800, 961, 1130] {
    tab.resize(width, 800)
    strip = tab.bounding_box(css(".runs"))
    expect tab.bounding_boxes(css(".runs button")).all(it => is_inside(it, strip))

    bar = tab.bounding_box(css(".controls")).height
    too_short = (3.0 * bar).to_int_clamped() - 1
    tab.resize(width, too_short)
    expect covered(tab) <= F64(too_short) / 3.0
    tab.resize(width, (3.5 * bar).to_int_clamped())
    expect covered(tab) > 60.0
  }
}
