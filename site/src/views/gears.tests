import test_tabs { BrowserTab, css }
import ../engine { Engine }
import ../examples { firing_at }
import ../visits { dashboard, open_with }

with test_tabs

fn open_gears() -> BrowserTab {
  tab = open_with(firing_at([0, 360]))
  tab.click("Gears")
  tab
}

fn gear_figures(tab: BrowserTab) -> List<Text> { tab.texts(css(".gears .slider b")) }

test "each gear's top speed follows its ratio and the shift speed" {
  tab = open_gears()
  tab.click("Remove a gear")
  tab.type("Shift at", "9000")
  tab.type("Gear 2", "100")
  expect gear_figures(tab) == ["9,000 rpm", "12.0 · 90 km/h", "10.0 · 108 km/h", "6.0 · 180 km/h"]

  // Third gear takes over at three fifths of its top speed, and so of the shift speed.
  expect tab.attribute(css(".gear:last-of-type .climb"), "d") == "M192 92L320 0"
}

test "a gear that's dragged past the others takes them along" {
  tab = open_gears()
  for _ in 0..2 { tab.type("Gear 1", "20") }
  expect ["1", "2", "3", "4"].map(gear => tab.value("Gear {gear}")) == ["23", "22", "21", "20"]
  expect tab.is_visible("The run ends before the driver gets to gear 2.")
  expect tab.texts(css(".unused")) == ["2", "3", "4"]
}

test "with one gear the driver never shifts, and holds the shift speed" {
  tab = open_gears()
  for _ in 0..3 { tab.click("Remove a gear") }
  tab.type("Time", "120")
  expect tab.is_disabled("Remove a gear") and tab.count(css(".shift, .unreached")) == 0
  expect dashboard(tab) == ["6,000 rpm", "1 of 1", "60 km/h"]
  tab.click("Add a gear")
  expect dashboard(tab) == ["6,000 rpm", "2 of 2", "72 km/h"]
}

test "in Steady the chart picks out the one gear that's used" {
  tab = open_gears()
  tab.click("Steady")
  tab.type("Speed slider", "100")
  expect tab.texts(css(".unused")) == ["1", "2", "4"] and tab.count(css(".unreached")) == 0
}

test "no label in the chart overlaps another, however close the gears are" {
  set_time_limit(2m)
  gearbox = each(
    Gearbox([100, 99, 98, 97, 40], 6000),
    Gearbox([240, 239, 238, 237, 236, 235, 234], 6000),
    Gearbox([240, 239, 238, 237, 236, 235, 20], 18_000),
  )
  tab = open_with(Engine { ..firing_at([0]), gearbox })
  tab.click("Gears")
  numbers = List.filled_by(gearbox.ratios.size, gear => "{gear + 1}")
  expect tab.texts(css(".gear text")) == numbers
  for width in [1280, 340] {
    tab.resize(width, 800)
    chart = tab.bounding_box(css(".chart"))
    title = tab.bounding_box(css(".chart > text:first-of-type"))
    var taken_to = chart.x
    for number in numbers {
      label = tab.bounding_box(css(".gear text", text: number))
      expect label.x > taken_to + 2.0 and label.y >= title.y + title.height
      taken_to = label.x + label.width
    }

    expect taken_to <= chart.x + chart.width
  }
}
