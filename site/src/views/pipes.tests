import test_tabs { BrowserTab, css, wait }
import ../examples { firing_at }
import ../visits { open_with }

with test_tabs

fn pipe_figures(tab: BrowserTab) -> Text { tab.texts(css(".editor .slider b")).join(", ") }

test "each slider sets its own pipe" {
  tab = open_with(firing_at([0, 360]))
  tab.click("Pipes")
  expect tab.is_disabled("Match the lengths")
  tab.type("Header 2", "140")
  tab.type("Left tailpipe", "300")
  tab.type("Muffler", "0")
  expect pipe_figures(tab) == "60 cm, 140 cm, 300 cm, 170 cm, 0%"
  expect tab.attribute(css(".side-left .tailpipe"), "height") == "170"
  tab.click("Match the lengths")
  expect pipe_figures(tab) == "100 cm, 100 cm, 300 cm, 170 cm, 0%"
}

test "a tailpipe with no cylinders goes away" {
  tab = open_with(firing_at([0, 360]))
  tab.click("Left: switch side of cylinder 1")
  tab.click("Pipes")
  expect pipe_figures(tab) == "60 cm, 60 cm, 170 cm, 20%"
  expect tab.texts(css(".sketch .side-right text")) == ["1", "2"]
}

test "a pause, or another slider, begins a new step for Undo" {
  tab = open_with(firing_at([0]))
  tab.click("Pipes")
  for length in ["70", "80"] { tab.type("Header 1", length) }
  wait(2s)
  tab.type("Header 1", "90")
  tab.type("Muffler", "55")
  for length in [90, 80, 60] {
    tab.click("Undo")
    expect pipe_figures(tab) == "{length} cm, 150 cm, 20%"
  }
}
