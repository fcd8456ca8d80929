import json
import test_tabs { css, open_tab }
import ./engine { Name }
import ./examples { firing_at, named }
import ./visits { in_garage, open_with, stored_text }

with test_tabs

test "two engines of one name are both kept, and either can be taken out again" {
  tab = open_tab("/")
  tab.click("Keep it")
  expect tab.is_disabled("In your garage")
  tab.click("Add a cylinder")
  tab.click("Keep it")
  tab.reload()
  expect in_garage(tab) == ["Rolling Thunder", "Rolling Thunder (2)"]
    and tab.is_visible("9 cylinders")
  tab.click("Rolling Thunder")
  expect tab.is_visible("8 cylinders")
}

test "an engine that's scrapped by mistake can be brought back" {
  tab = open_tab("/")
  for classic in ["Single", "V12"] {
    tab.click(classic)
    tab.click("Keep it")
  }

  tab.click("Scrap Old Thumper")
  expect in_garage(tab) == ["Grand Duchess"]
  tab.click("Bring it back")
  expect in_garage(tab) == ["Grand Duchess", "Old Thumper"]
}

test "a double click scraps one engine, and not the one that slides into its place" {
  tab = open_tab("/")
  for _ in 0..2 {
    tab.click("Keep it")
    tab.click("Add a cylinder")
  }

  tab.double_click("Scrap Rolling Thunder")
  expect in_garage(tab) == ["Rolling Thunder"]
  tab.click("Rolling Thunder")
  expect tab.is_visible("9 cylinders")
}

test "a double click on any cross takes that engine, and touches no other" {
  set_time_limit(2m)
  tab = open_tab("/")

  // The next engine's cross, or else its name, slides under the pointer.
  var names: List<Name> = ["Mole 1", "Mole 2", "A much longer name", "Vole"]
  tab.store(:local, "garage", json.encode(names.map(name => named(name))))
  cross = "Scrap {names.remove(each(0..4))}"

  // Pointing needs a layout, and so does sliding.
  tab.point_at(cross, 12.0, 12.0)
  tab.double_click(cross)
  expect in_garage(tab).join(", ") == names.join(", ") and tab.value("Name") == "Rolling Thunder"
}

test "two tabs share a garage, and neither can undo the other's work" {
  (first, second) = (open_tab("/"), open_tab("/"))
  first.click("Single")
  first.click("Keep it")
  second.type("Name", "Mole")
  second.click("Keep it")
  expect in_garage(first) == ["Old Thumper", "Mole"]
  expect first.value("Name") == "Mole" and first.is_disabled("Undo")
}

test "the workshop still works when the browser can't save" {
  tab = open_tab("/")
  tab.set_storage_full(true)
  tab.click("V-twin")
  tab.click("Add a cylinder")
  expect tab.is_visible("3 cylinders")
}

test "the garage shows an engine that it couldn't save, says so, and saves it with the next" {
  tab = open_tab("/")
  tab.set_storage_full(true)
  tab.click("Keep it")
  expect in_garage(tab) == ["Rolling Thunder"] and stored_text(tab, "garage") == ""
  expect tab.has_text(css("body"), "Your changes couldn't be saved on this device.")
  tab.set_storage_full(false)
  tab.click("V12")
  tab.click("Keep it")
  tab.reload()
  expect in_garage(tab) == ["Rolling Thunder", "Grand Duchess"]
}

test "a damaged engine is counted and left in storage, and the others are still shown" {
  set_time_limit(2m)
  tab = open_with(firing_at([0]))
  for name in ["One", "Two", "Three"] {
    tab.type("Name", name)
    tab.click("Keep it")
  }

  intact = json.encode(named("Two"))
  damaged = intact.replace(`"muffler":20`, `"muffler":101`)
  tab.store(:local, "garage", stored_text(tab, "garage").replace(intact, damaged))
  tab.reload()
  expect in_garage(tab) == ["One", "Three"] and tab.is_visible("1 engine couldn't be read.")

  tab.type("Name", "Four")
  tab.click("Keep it")
  tab.click("Scrap One")
  tab.reload()
  expect in_garage(tab) == ["Three", "Four"] and stored_text(tab, "garage").contains(damaged)
}

type Damage = out_of_range | wrong_kind | stray_letter | lost_quote | lost_start | lost_end

fn Damage.done_to(self, text: Str) -> Text {
  match self {
    :out_of_range => text.replace("[120,80", "[80,120")
    :wrong_kind => "null"
    :stray_letter => text.replace(":20", ":2o")
    :lost_quote => text.replace(`"muffler"`, `"muffler`)
    :lost_start => text[5..]
    :lost_end => text[..text.size - 30]
  }
}

test "whatever the damage, and wherever it is, it hides no other engine and is never dropped" {
  set_time_limit(2m)
  damage = each(Damage.all)
  tab = open_with(firing_at([0]))
  for at in 0..3 {
    var names: List<Name> = ["One", "Two", "Three"]
    var texts = names.map(name => json.encode(named(name)))
    texts[at] = damage.done_to(json.encode(named(names.remove(at))))
    tab.store(:local, "garage", "[{texts.join(",")}]")
    expect in_garage(tab).join(" ") == names.join(" ")

    tab.click("Keep it")
    tab.click("Scrap {names[0]}")
    expect in_garage(tab) == [names[1], "Test"] and tab.is_visible("1 engine couldn't be read.")
    expect stored_text(tab, "garage").contains(texts[at])
  }
}

test "a garage that can't be read at all says so, and its text outlasts what's kept later" {
  set_time_limit(2m)
  text = each("Not a garage", `{"engines":3}`, `[{"name":"One","cyl`)
  tab = open_with(firing_at([0]))
  tab.store(:local, "garage", text)
  tab.reload()
  expect tab.is_visible("What's saved here couldn't be read.")

  tab.click("Keep it")
  tab.reload()
  expect in_garage(tab) == ["Test"] and tab.is_visible("1 engine couldn't be read.")
  tab.click("Scrap Test")
  expect stored_text(tab, "garage").contains(text)
}
