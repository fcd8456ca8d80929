import test_tabs { BoundingBox, BrowserTab, css }
import ../plan { Run }
import ../visits { open_on_phone }

with test_tabs

fn is_inside(inner: BoundingBox, outer: BoundingBox) -> Bool {
  inner.x >= outer.x
    and inner.x + inner.width <= outer.x + outer.width
    and inner.y >= outer.y
    and inner.y + inner.height <= outer.y + outer.height
}

// How much of the screen's height the bar covers, once the page is scrolled down to the dial.
fn covered(tab: BrowserTab) -> F64 {
  tab.hover(css(".dial"))
  tab.scroll_by(css(".dial"), 0.0, tab.bounding_box(css(".dial")).y)
  bar = tab.bounding_box(css(".controls"))
  (bar.y + bar.height).clamp(0.0, bar.height)
}

test "on a phone, the run's buttons lie inside their strip" {
  set_time_limit(2m)
  tab = open_on_phone()
  for run in Run.all {
    tab.click(run.label)
    strip = tab.bounding_box(css(".runs"))
    expect tab.bounding_boxes(css(".runs button")).count(it => is_inside(it, strip)) == 3
  }
}

test "the live bar covers at most a third of a phone that's held sideways, and stays on an upright one" {
  set_time_limit(2m)
  tab = open_on_phone()
  tab.click("Run it live")
  expect covered(tab) == tab.bounding_box(css(".controls")).height
  for (width, height, most) in [(640, 300, 100.0), (568, 320, 106.0)] {
    tab.resize(width, height)
    expect covered(tab) <= most
  }
}
