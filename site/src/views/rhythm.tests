import json
import random
import test_tabs { BrowserTab, css, open_tab }
import ../engine { Angle, Engine, Side }
import ../examples { firing_at, named }
import ../visits { open_with }

with test_tabs

// The drawing puts 0° at 68, and 720° at 452.
fn degrees_at(x: Str) -> F64? { ((try x.to_float() - 68.0) * 720.0 / 384.0).round() }

// The angle at which the last row's trace first rises by half its height, which no echo does.
fn last_pulse(tab: BrowserTab) -> F64? {
  path = try tab.attribute(css(".pulse-row:last-of-type .trace"), "d")
  baseline = try tab.attribute(css(".pulse-row:last-of-type circle"), "cy")?.to_float()
  for point in path.split('L') {
    (x, y) = point.cut(' ')
    if baseline - try y?.to_float() > 50.0 { return degrees_at(x) }
  }

  none
}

test "the cross-plane V8 is drawn as even in all, and uneven on each side" {
  tab = open_tab("/")
  expect tab.texts(css(".layout")) == ["8 cylinders · firing order 1-8-4-3-6-5-7-2"]
  expect tab.texts(css(".beats text")).join(" ")
    == "All 90 90 90 90 90 90 90 90 Left 270 180 90 180 Right 90 180 270 180"
  expect tab.texts(css(".pulse-row")).join("-") == "1-8-4-3-6-5-7-2"
}

test "a firing is marked at its angle, and its pulse comes later by its own header's length" {
  var engine = firing_at([405, 0])
  engine.cylinders[0].header = 147
  tab = open_with(engine)
  expect degrees_at(tab.attribute(css(".pulse-row:last-of-type circle"), "cx") else "") == 405.0
  expect degrees_at(tab.attribute(css(".beats:nth-of-type(2) circle"), "cx") else "") == 405.0

  // 147 cm takes 1/300 s, in which the crank turns 60°.
  expect 465.0 <= (last_pulse(tab) else 0.0) <= 469.0
}

test "the saved drawing is a whole SVG file of the engine that's shown" {
  tab = open_with(firing_at([0, 315]))
  tab.type("Name", "Tom & Jerry")
  tab.click("Save drawing")
  [file] = tab.downloads() else panic("There should be one file.")
  svg = file.text()
  expect file.name == "tom-&-jerry.svg"
    and svg.starts_with(`<svg xmlns="http://www.w3.org/2000/svg"`)
  expect svg.contains(">Tom &amp; Jerry<") and svg.contains(">315<") and svg.contains(">405<")
}

test "a name with a word processor's line break still makes a drawing that can be opened" {
  tab = open_with(named("Red\u{b}Tenor"))
  tab.click("Save drawing")
  is_spaced = tab.downloads()[0].text().contains(">Red Tenor<")
  expect is_spaced
}

fn title_fits(tab: BrowserTab) -> Bool {
  (paper, title) =
    (tab.bounding_box(css("#poster")), tab.bounding_box(css("#poster > rect + text")))
  title.x + title.width <= paper.x + paper.width
}

test "a name of wide characters isn't cut off in the drawing" {
  expect title_fits(open_with(named("🔥".repeat(14))))
}

test "a name of any width fits the drawing, and fits a phone from the garage" {
  set_time_limit(2m)
  tab = open_tab("/")
  tab.resize(340, 800)
  for letter in ["🔥", "世", "Щ", "W", "@", "m", "H"] {
    for count in [11, 14, 17, 28] {
      tab.store(:local, "engine", json.encode(named(letter.repeat(count))))
      expect title_fits(tab)
    }

    tab.click("Keep it")
    expect not tab.overflows_horizontally(css("html"))
  }
}

test "a tailpipe changes the drawn voice, but not the pulses that come before it" {
  tab = open_with(firing_at([0]))
  (voice, pulse) = (tab.attribute(css(".voice"), "d"), tab.attribute(css(".trace"), "d"))
  tab.click("Pipes")
  tab.type("Left tailpipe", "250")
  expect tab.attribute(css(".voice"), "d") != voice and tab.attribute(css(".trace"), "d") == pulse
}

// The angle of each dot in a lane, with any count that it has. The lanes are 1 to 3, from the top.
fn marks(tab: BrowserTab, lane: Int) -> Text {
  beat = ".beats:nth-of-type({lane}) > g"
  List
    .filled_by(tab.count(css(beat)), at => {
      this = "{beat}:nth-of-type({at + 1})"
      angle = degrees_at(tab.attribute(css("{this} circle"), "cx") else "") else -1.0
      "{angle}{tab.texts(css("{this} .count")).join("")}"
    })
    .join(" ")
}

test "cylinders that share an angle are joined in the order, and counted on their beat" {
  set_time_limit(2m)
  var engine = firing_at([0, 0, 360, 360])
  engine.cylinders[2].side = :right
  tab = open_with(engine)
  expect tab.texts(css(".layout")) == ["4 cylinders · firing order 1+2-3+4"]
  expect [1, 2, 3].map(lane => marks(tab, lane)) == ["0×2 360×2", "0", "0 360×2"]
  expect tab.has_text(css(".ties"), "1+2, 3+4")

  tab.click("Save drawing")
  svg = tab.downloads()[0].text()
  expect svg.contains("firing order 1+2-3+4<") and svg.count(">×2<") == 3

  tab.type("Angle of cylinder 2", "180")
  tab.type("Angle of cylinder 4", "540")
  tab.press("enter")
  expect tab.texts(css(".layout")) == ["4 cylinders · firing order 1-2-3-4"]
  expect marks(tab, 1) == "0 180 360 540" and tab.count(css(".ties")) == 0
}

// The most crowded engines, and then some whose angles are drawn from a few.
fn tied_engines() -> List<Engine> {
  var rng = random.new(1)
  few: List<Angle> = [0, 1, 15, 45, 360, 705, 719]
  [
    firing_at([360; 12]),
    firing_at([0, 0, 1, 1, 2, 2, 3, 3, 4, 4, 5, 5]),
    firing_at([714, 714, 715, 715, 716, 716, 717, 717, 718, 718, 719, 719]),
    firing_at([0, 0, 0, 0, 0, 0, 0, 0, 0, 0, 1, 1]),
  ].list()
    + List.filled_by(6, at => firing_at(List.filled_by(2 * at + 2, _ => few[rng.below(few.size)])))
}

test "each lane accounts for all its cylinders, and nothing covers a count" {
  set_time_limit(3m)
  tab = open_with(firing_at([0]))
  for engine in tied_engines() {
    tab.store(:local, "engine", json.encode(engine))
    for lane, side in [none, some(Side.left), some(Side.right)] {
      var expected = List<Text>()
      for angle in 0..720 {
        count =
          engine.cylinders.count(it => it.angle == angle and (side is none or side == it.side))
        if count > 0 {
          expected.push(if count == 1 { "{angle}" } else { "{angle}×{count}" })
        }
      }

      expect marks(tab, lane + 1) == expected.join(" ")
    }

    expect (tab.count(css(".ties")) == 1) == (tab.count(css(".count")) > 0)
    if tab.count(css(".count")) == 0 { continue }
    paper = tab.bounding_box(css("#poster"))
    drawn = tab.bounding_boxes(css("#poster text, #poster circle"))
    for box in tab.bounding_boxes(css(".count")) {
      // The one that it overlaps is itself.
      expect drawn.count(other => other.overlaps(box)) == 1
      expect box.x + box.width < paper.x + paper.width
    }
  }
}
