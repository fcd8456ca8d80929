import json
import test_tabs { BrowserTab, css, open_tab }
import ../engine { Engine }
import ../examples { firing_at }
import ../visits { open_with }

with test_tabs

// The drawing puts 0° at 68, and 720° at 452.
fn degrees_at(x: Str) -> F64? { ((try x.to_float() - 68.0) * 720.0 / 384.0).round() }

// The angle at which the last row's trace first rises by half its height, which no echo does.
fn last_pulse(tab: BrowserTab) -> F64? {
  path = try tab.attribute(css(".pulse-row:last-of-type .trace"), "d")
  baseline = try tab.attribute(css(".pulse-row:last-of-type circle"), "cy")?.to_float()
  for point in path.split('L') {
    (x, y) = point.cut(' ')
    if baseline - try y?.to_float() > 50.0 { return degrees_at(x) }
  }

  none
}

test "the cross-plane V8 is drawn as even in all, and uneven on each side" {
  tab = open_tab("/")
  expect tab.texts(css(".layout")) == ["8 cylinders · firing order 1-8-4-3-6-5-7-2"]
  expect tab.texts(css(".beats text")).join(" ")
    == "All 90 90 90 90 90 90 90 90 Left 270 180 90 180 Right 90 180 270 180"
  expect tab.texts(css(".pulse-row")).join("-") == "1-8-4-3-6-5-7-2"
}

test "a firing is marked at its angle, and its pulse comes later by its own header's length" {
  var engine = firing_at([405, 0])
  engine.cylinders[0].header = 147
  tab = open_with(engine)
  expect degrees_at(tab.attribute(css(".pulse-row:last-of-type circle"), "cx") else "") == 405.0
  expect degrees_at(tab.attribute(css(".beats:nth-of-type(2) circle"), "cx") else "") == 405.0

  // 147 cm takes 1/300 s, in which the crank turns 60°.
  expect 465.0 <= (last_pulse(tab) else 0.0) <= 469.0
}

test "the saved drawing is a whole SVG file of the engine that's shown" {
  tab = open_with(firing_at([0, 315]))
  tab.type("Name", "Tom & Jerry")
  tab.click("Save drawing")
  [file] = tab.downloads() else panic("There should be one file.")
  svg = file.text()
  expect file.name == "tom-&-jerry.svg"
    and svg.starts_with(`<svg xmlns="http://www.w3.org/2000/svg"`)
  expect svg.contains(">Tom &amp; Jerry<") and svg.contains(">315<") and svg.contains(">405<")
}

test "a name with a word processor's line break still makes a drawing that can be opened" {
  tab = open_with(Engine { ..firing_at([0]), name: "Red\u{b}Tenor" })
  tab.click("Save drawing")
  is_spaced = tab.downloads()[0].text().contains(">Red Tenor<")
  expect is_spaced
}

fn title_fits(tab: BrowserTab) -> Bool {
  (paper, title) =
    (tab.bounding_box(css("#poster")), tab.bounding_box(css("#poster > rect + text")))
  title.x + title.width <= paper.x + paper.width
}

test "a name of wide characters isn't cut off in the drawing" {
  expect title_fits(open_with(Engine { ..firing_at([0]), name: "🔥".repeat(14) }))
}

test "a name of any width fits the drawing, and fits a phone from the garage" {
  set_time_limit(2m)
  tab = open_tab("/")
  tab.resize(340, 800)
  for letter in ["🔥", "世", "Щ", "W", "@", "m", "H"] {
    for count in [11, 14, 17, 28] {
      tab.store(:local, "engine", json.encode(Engine {
        ..firing_at([0]),
        name: letter.repeat(count),
      }))

      expect title_fits(tab)
    }

    tab.click("Keep it")
    expect not tab.overflows_horizontally(css("html"))
  }
}

test "a tailpipe changes the drawn voice, but not the pulses that come before it" {
  tab = open_with(firing_at([0]))
  (voice, pulse) = (tab.attribute(css(".voice"), "d"), tab.attribute(css(".trace"), "d"))
  tab.click("Pipes")
  tab.type("Left tailpipe", "250")
  expect tab.attribute(css(".voice"), "d") != voice and tab.attribute(css(".trace"), "d") == pulse
}

// The angle of each dot in a lane, with any count that it has. The lanes are 1 to 3, from the top.
fn marks(tab: BrowserTab, lane: Int) -> Text {
  beat = ".beats:nth-of-type({lane}) > g"
  List
    .filled_by(tab.count(css(beat)), at => {
      this = "{beat}:nth-of-type({at + 1})"
      angle = degrees_at(tab.attribute(css("{this} circle"), "cx") else "") else -1.0
      "{angle}{tab.texts(css("{this} .count")).join("")}"
    })
    .join(" ")
}

test "cylinders that share an angle are joined in the order, and counted on their beat" {
  set_time_limit(2m)
  var engine = firing_at([0, 0, 360, 360])
  engine.cylinders[2].side = :right
  tab = open_with(engine)
  expect tab.texts(css(".layout")) == ["4 cylinders · firing order 1+2-3+4"]
  expect [1, 2, 3].map(lane => marks(tab, lane)) == ["0×2 360×2", "0", "0 360×2"]
  expect tab.has_text(css(".ties"), "1+2, 3+4")

  tab.click("Save drawing")
  svg = tab.downloads()[0].text()
  expect svg.contains("firing order 1+2-3+4<") and svg.count(">×2<") == 3

  tab.type("Angle of cylinder 2", "180")
  tab.type("Angle of cylinder 4", "540")
  tab.press("enter")
  expect tab.texts(css(".layout")) == ["4 cylinders · firing order 1-2-3-4"]
  expect marks(tab, 1) == "0 180 360 540" and tab.count(css(".ties")) == 0
}
