import test_tabs { css, open_blank_tab, open_tab, wait }
import ./visits { dashboard, in_garage }

with test_tabs

test "README.md's example runs as shown" {
  set_time_limit(2m)
  tab = open_tab("/")
  tab.click("V-twin")
  tab.type("Name", "Limping Three")
  tab.click("Add a cylinder")
  tab.type("Angle of cylinder 3", "450")
  tab.press("enter")
  expect tab.texts(css(".beats:first-of-type text")) == ["All", "315", "135", "270"]
  tab.click("Pipes")
  tab.type("Right tailpipe", "200")
  tab.click("Steady")
  expect dashboard(tab) == ["4,600 rpm", "4 of 5", "120 km/h"]
  expect tab.has_text(css(".summary"), "the pitch falls 3.2 semitones.")
  tab.click("Drive past")
  tab.click("Save recording")
  wait(2s)
  tab.click("Save drawing")
  wait(2s)
  names = tab.downloads().map(file => file.name)
  expect names == ["limping-three-steady-120.wav", "limping-three.svg"]
  tab.click("Keep it")
  expect in_garage(tab) == ["Limping Three"]
}

test "the car wears the engine that's chosen, even after a reload" {
  tab = open_tab("/")
  expect (tab.count(css(".trumpet")), tab.count(css(".exhaust"))) == (8, 4)
  tab.click("Inline five")
  tab.reload()
  expect (tab.count(css(".trumpet")), tab.count(css(".exhaust"))) == (5, 5)
  expect tab.texts(css(".shelf [aria-pressed=true]")) == ["Inline five"]
  tab.click("Surprise me")
  expect tab.count(css(".shelf [aria-pressed=true]")) == 0
}

test "a saved engine that's damaged gives way to the first one" {
  tab = open_blank_tab()
  tab.store(:local, "engine", `{"name":"Broken","cylinders":[]}`)
  tab.visit("/")
  expect tab.texts(css(".shelf [aria-pressed=true]")) == ["Cross-plane V8"]
}

test "a classic's story is told only until it's changed" {
  tab = open_tab("/")
  tab.click("V12")
  expect tab.has_text(css(".story"), "A firing every 60°.")
  tab.click("Remove a cylinder")
  expect not tab.has_text(css(".story"), "A firing every 60°.")
}

test "the largest engine fits a phone and a tablet" {
  set_time_limit(2m)
  tab = open_tab("/")
  tab.resize(each(340, 820), 800)
  for button in ["V12", "Keep it", "Pipes", "Gears", "Braking", "Run it live"] {
    tab.click(button)
    expect not tab.overflows_horizontally(css("html, .panel, .stage"))
  }
}

test "the page survives being used at random" {
  set_time_limit(5m)
  tab = open_tab("/")
  tab.set_frame_rate(4)
  tab.run_random_steps(60)
}

test "the keys do what the footer says, except while a name is being typed" {
  set_time_limit(2m)
  tab = open_tab("/")
  tab.click("Add a cylinder")
  for (key, shown) in [
    ("ctrl+z", "8 cylinders"), ("ctrl+shift+z", "9 cylinders"), ("d", "Pause"), ("r", "Switch off"),
  ] {
    tab.press(key)
    expect tab.is_visible(shown)
  }

  tab.type("Name", "red")
  expect tab.is_visible("Switch off")
}

test "holding D starts the drive, and doesn't pause it again" {
  set_time_limit(2m)
  tab = open_tab("/")
  tab.key_down("d")
  tab.key_repeat("d")
  expect tab.is_visible("Pause")
}

test "a key that's held does what one press does, except that Undo goes on undoing" {
  set_time_limit(2m)
  tab = open_tab("/")
  for (key, shown) in [
    ("d", "Pause"), ("d", "Drive past"), ("r", "Switch off"), ("r", "Run it live"),
  ] {
    tab.key_down(key)
    for _ in 0..3 {
      tab.key_repeat(key)
      expect tab.is_visible(shown)
    }

    tab.key_up(key)
  }

  for _ in 0..3 { tab.click("Add a cylinder") }
  tab.key_down("control")
  tab.key_down("z")
  tab.key_repeat("z")
  expect tab.is_visible("9 cylinders")
}
