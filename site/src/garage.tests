import test_tabs { BrowserTab, css, open_tab }
import ./engine { Name }
import ./examples { firing_at }

with test_tabs

fn kept(tab: BrowserTab) -> List<Text> { tab.texts(css(".garage [aria-pressed]")) }

test "two engines of one name are both kept, and either can be taken out again" {
  tab = open_tab("/")
  tab.click("Keep it")
  expect tab.is_disabled("In your garage")
  tab.click("Add a cylinder")
  tab.click("Keep it")
  tab.reload()
  expect kept(tab) == ["Rolling Thunder", "Rolling Thunder (2)"] and tab.is_visible("9 cylinders")
  tab.click("Rolling Thunder")
  expect tab.is_visible("8 cylinders")
}

test "an engine that's scrapped by mistake can be brought back" {
  tab = open_tab("/")
  for classic in ["Single", "V12"] {
    tab.click(classic)
    tab.click("Keep it")
  }

  tab.click("Scrap Old Thumper")
  expect kept(tab) == ["Grand Duchess"]
  tab.click("Bring it back")
  expect kept(tab) == ["Grand Duchess", "Old Thumper"]
}

test "two tabs share a garage, and neither can undo the other's work" {
  (first, second) = (open_tab("/"), open_tab("/"))
  first.click("Single")
  first.click("Keep it")
  second.type("Name", "Mole")
  second.click("Keep it")
  expect kept(first) == ["Old Thumper", "Mole"]
  expect first.value("Name") == "Mole" and first.is_disabled("Undo")
}

test "a link carries an engine to a friend, who can still get their own back" {
  tab = open_tab("/")
  tab.type("Name", "Für Elise")
  tab.click("Copy link")
  query = tab.copied()?.cut('?').1 else panic("No link was copied.")

  friend = open_tab("/", browser: "friend")
  friend.click("V-twin")
  friend.visit("/?{query}")
  expect friend.value("Name") == "Für Elise" and friend.is_visible("8 cylinders")
  friend.click("Undo")
  friend.reload()
  expect friend.value("Name") == "Potato Potato"
}

fn link_to(name: Name) -> Text {
  "/?engine={link.encode(Engine { ..firing_at([0, 360]), name })}"
}

test "a link that's opened in a new tab doesn't destroy the engine that's being worked on" {
  tab = open_tab("/")
  tab.type("Name", "Mole")
  tab.click("Add a cylinder")
  open_tab(link_to("Gift")).close()
  expect tab.value("Name") == "Gift" and kept(tab) == ["Mole"]
  tab.click("Mole")
  expect tab.is_visible("9 cylinders")
}

test "a link that's been cut short is reported, and changes nothing" {
  tab = open_tab("/?engine=eyJuYW1l")
  expect tab.is_visible("That link's engine couldn't be read.")
  expect tab.value("Name") == "Rolling Thunder"
}

test "the workshop still works when the browser can't save" {
  tab = open_tab("/")
  tab.set_storage_full(true)
  tab.click("V-twin")
  tab.click("Add a cylinder")
  expect tab.is_visible("3 cylinders")
}
