import test_tabs { BrowserTab, open_tab, wait }
import ./engine { Engine, Name }
import ./examples { firing_at }
import ./link
import ./plan { Plan }
import ./visits { braking_settings, chosen_run, in_garage, in_not_kept, open_braking, run_settings }

with test_tabs

fn link_to(name: Name) -> Text {
  "/?engine={link.encode(Engine { ..firing_at([0, 360]), name })}"
}

fn copied_link(tab: BrowserTab) -> Text {
  tab.click("Copy link")
  expect tab.is_visible("A link to this engine and its run has been copied.")
  query = tab.copied()?.cut('?').1 else panic("No link was copied.")
  "/?{query}"
}

test "a link carries an engine to a friend, who can still get their own back" {
  tab = open_tab("/")
  tab.type("Name", "Für Elise")
  address = copied_link(tab)

  friend = open_tab("/", browser: "friend")
  friend.click("V-twin")
  friend.visit(address)
  expect friend.value("Name") == "Für Elise" and friend.is_visible("8 cylinders")
  friend.click("Undo")
  friend.reload()
  expect friend.value("Name") == "Potato Potato"
}

test "a link that's opened in a new tab doesn't destroy the engine that's being worked on" {
  tab = open_tab("/")
  tab.type("Name", "Mole")
  tab.click("Add a cylinder")
  open_tab(link_to("Gift")).close()
  expect tab.value("Name") == "Gift" and in_garage(tab) == ["Mole"]
  tab.click("Mole")
  expect tab.is_visible("9 cylinders")
}

test "a link leaves out of the garage a classic, and the very engine that it brings" {
  tab = open_tab(link_to("Gift"))
  tab.visit(link_to("Gift"))
  expect in_garage(tab).is_empty()
  tab.visit(link_to("Another"))
  expect in_garage(tab) == ["Gift"] and tab.is_visible("Gift has been moved to your garage.")
}

test "a link moves even an unchanged surprise to the garage" {
  tab = open_tab("/")
  tab.click("Surprise me")
  surprise = tab.value("Name")
  tab.visit(link_to("Gift"))
  expect tab.value("Name") == "Gift" and in_garage(tab) == [surprise]
  expect tab.is_visible("{surprise} has been moved to your garage.") and in_not_kept(tab).is_empty()
}

test "a link isn't opened if the engine that it would replace can't be saved" {
  tab = open_tab("/")
  tab.type("Name", "Mole")
  tab.set_storage_full(true)
  tab.visit(link_to("Gift"))
  expect tab.value("Name") == "Mole"
  expect tab.is_visible("Your garage has no room for Mole, so the link wasn't opened.")
}

test "a link that's been cut short is reported, and changes nothing" {
  tab = open_tab("/?engine=eyJuYW1l")
  expect tab.is_visible("That link's engine couldn't be read.")
  expect tab.value("Name") == "Rolling Thunder"
}

type Step = work | keep_it | reload | follow_link | follow_link_in_new_tab

test "however links are opened, each engine that one replaced is there afterward" {
  set_time_limit(2m)
  steps = [Step.work, each(Step.all), each(Step.follow_link, Step.follow_link_in_new_tab)]
  tab = open_tab("/")
  var unfinished: Text? = none, replaced = List<Text>()
  for at, step in steps {
    match step {
      :work => tab.type("Name", "Mine {at}")
      :keep_it => if tab.is_visible("Keep it") { tab.click("Keep it") }
      :reload => tab.reload()
      :follow_link => tab.visit(link_to("Gift {at}"))
      :follow_link_in_new_tab => open_tab(link_to("Gift {at}")).close()
    }

    if step == :work { unfinished = "Mine {at}" }
    if step is :follow_link | :follow_link_in_new_tab {
      expect tab.value("Name") == "Gift {at}"
      if unfinished.take() is some(name) { replaced.push(name) }
    }
  }

  tab.reload()
  for name in replaced { expect in_garage(tab).count(label => label == name) == 1 }
}

test "a friend who opens the link hears the same recording" {
  set_time_limit(2m)
  tab = open_braking()
  address = copied_link(tab)
  friend = open_tab(address, browser: "friend")
  friend.reload()
  for listener in [tab, friend] {
    expect run_settings(listener) == braking_settings
    listener.click("Save recording")
    wait(1s)
    expect listener.downloads().map(file => file.name) == ["rolling-thunder-braking-150.wav"]
  }

  is_same = tab.downloads()[0].body == friend.downloads()[0].body
  expect is_same
}

test "an old link opens Flat out at 10 m" {
  tab = open_braking()
  tab.visit("/?engine={link.encode(firing_at([0]))}")
  expect tab.value("Name") == "Test" and chosen_run(tab) == ["Flat out"]
  tab.click("Steady")
  expect run_settings(tab) == ["Steady", "120", "", "10"]
}

test "a link that isn't opened changes neither the engine nor a setting" {
  set_time_limit(2m)
  good = link.query(firing_at([0]), Plan { run: :steady, speed: 350, setback: 40 })
  (query, is_full, notice) = each(
    (good.replace("speed=350", "speed=351"), false, "That link's settings couldn't be read."),
    (good.first_bytes(80).text(), false, "That link's engine couldn't be read."),
    (good.first_bytes(19).text(), false, "That link's engine couldn't be read."),
    (copy good, true, "Your garage has no room for Mole, so the link wasn't opened."),
  )
  tab = open_braking()
  tab.type("Name", "Mole")
  tab.set_storage_full(is_full)
  tab.visit("/?{query}")
  expect tab.is_visible(notice)
    and tab.value("Name") == "Mole"
    and run_settings(tab) == braking_settings
  expect tab.stored(:local, "garage") is none
}
