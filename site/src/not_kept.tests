import json
import random
import test_tabs { BrowserTab, css, open_tab }
import ./examples { firing_at, named }
import ./link
import ./visits { in_garage, in_not_kept, stored_text }

with test_tabs

test "an engine that's replaced by a classic outlasts a reload, and leaves the row when it's kept" {
  set_time_limit(2m)
  tab = open_tab("/")
  tab.type("Name", "Mine")
  tab.type("Angle of cylinder 2", "600")
  tab.click("V12")
  tab.reload()
  expect tab.value("Name") == "Grand Duchess" and in_not_kept(tab) == ["Mine"]
  expect tab.is_visible("Not kept") and not tab.is_visible("Your garage")

  tab.click("Mine")
  expect tab.value("Angle of cylinder 2") == "600" and in_not_kept(tab) == ["Mine"]
  tab.click("Keep it")
  expect in_garage(tab) == ["Mine"]
  expect tab.is_visible("Your garage") and not tab.is_visible("Not kept")
}

fn set_aside(tab: BrowserTab, names: [Str]) {
  for name in names {
    tab.type("Name", name)
    tab.click("Single")
  }
}

test "the row has the latest five, one that's there moves to the front, and Undo leaves it alone" {
  set_time_limit(2m)
  tab = open_tab("/")
  set_aside(tab, ["A", "B", "C", "D", "E", "F"])
  expect in_not_kept(tab) == ["F", "E", "D", "C", "B"]
  tab.click("B")
  expect in_not_kept(tab) == ["F", "E", "D", "C", "B"]
  tab.click("V10")
  expect in_not_kept(tab) == ["B", "F", "E", "D", "C"]
  tab.click("Undo")
  expect tab.value("Name") == "B" and in_not_kept(tab) == ["B", "F", "E", "D", "C"]
  tab.type("Name", "G")
  tab.click("Undo")
  tab.click("Redo")
  expect tab.value("Name") == "G" and in_not_kept(tab) == ["B", "F", "E", "D", "C"]

  // The one that's pressed stays in the row, even if it's the oldest.
  tab.click("C")
  expect tab.value("Name") == "C" and in_not_kept(tab) == ["G", "B", "F", "E", "C"]
}

test "a surprise goes to the row only once it's been changed, even after a reload or an Undo" {
  set_time_limit(2m)
  tab = open_tab("/")
  for _ in 0..7 { tab.click("Surprise me") }
  tab.reload()
  tab.click("V-twin")
  expect not tab.is_visible("Not kept")

  for button in ["Surprise me", "Surprise me", "Undo"] { tab.click(button) }
  tab.reload()
  tab.click("Surprise me")
  tab.type("Name", "Odd")
  tab.reload()
  tab.click("V-twin")
  expect tab.is_visible("Not kept") and in_not_kept(tab) == ["Odd"]
}

test "an engine that's in the garage stays out of the row, until it's changed" {
  set_time_limit(2m)
  tab = open_tab("/")
  tab.type("Name", "Mine")
  tab.click("Keep it")
  tab.reload()
  tab.click("V12")
  expect in_not_kept(tab).is_empty()
  for cylinders in ["Add a cylinder", "Remove a cylinder"] {
    tab.click(css(".garage [aria-pressed]"))
    tab.click(cylinders)
  }

  tab.click("Surprise me")
  expect in_not_kept(tab) == ["Mine", "Mine (2)"]
}

test "an engine leaves the row when it's brought back to the garage, or a link moves it there" {
  set_time_limit(2m)
  tab = open_tab("/")
  set_aside(tab, ["Mole"])
  tab.type("Name", "Vole")
  for button in ["Keep it", "Scrap Vole", "Mole"] { tab.click(button) }
  expect in_not_kept(tab) == ["Vole", "Mole"]
  tab.click("Bring it back")
  expect in_not_kept(tab) == ["Mole"]
  tab.visit("/?engine={link.encode(firing_at([0]))}")
  expect in_not_kept(tab).is_empty() and in_garage(tab) == ["Vole", "Mole"]
}

test "if the row can't be saved, the choice goes ahead, and only Undo has the old engine" {
  set_time_limit(2m)
  tab = open_tab("/")
  tab.type("Name", "Mine")
  tab.set_storage_full(true)

  // A garage that couldn't be saved is no safer.
  if each(false, true) { tab.click("Keep it") }
  tab.click("V12")
  expect tab.value("Name") == "Grand Duchess" and in_not_kept(tab).is_empty()
  expect tab.is_visible("“Not kept” couldn't be saved, so only Undo has Mine.")
  tab.click("Undo")
  expect tab.value("Name") == "Mine"
}

test "an engine that the row couldn't save never turns up in it, and the row goes on working" {
  set_time_limit(2m)
  tab = open_tab("/")
  set_aside(tab, ["A"])
  tab.set_storage_full(true)
  set_aside(tab, ["Lost"])
  expect in_not_kept(tab) == ["A"]
  tab.set_storage_full(false)

  // Another tab may save the row meanwhile, and this one may not have heard yet.
  var earlier: List<Text> = ["A"]
  if each(false, true) {
    is_heard = each(true, false)
    earlier = ["B", "A"]
    tab.store(:local, "not-kept", json.encode([named("B"), named("A")]), is_heard: is_heard)
    if is_heard { expect in_not_kept(tab) == earlier }
  }

  set_aside(tab, ["C"])
  expect in_not_kept(tab) == ["C"] + earlier
}

test "an engine stays in the row if the garage can't save it" {
  set_time_limit(2m)
  tab = open_tab("/")
  set_aside(tab, ["Mine"])
  tab.click("Mine")
  tab.set_storage_full(true)
  tab.click("Keep it")
  tab.click("V12")
  expect not tab.has_text(css("main"), "only Undo has")
  tab.reload()
  expect in_not_kept(tab) == ["Mine"]
}

test "what can't be read in the row is reported, takes no place, and is never pushed out" {
  set_time_limit(2m)
  (damaged, notice) = each(
    (json.encode([firing_at([0])]).replace(":20", ":101"), "1 engine couldn't be read."),
    ("[Not a row]", "What's saved here couldn't be read."),
  )
  tab = open_tab("/")
  tab.store(:local, "not-kept", damaged)
  expect tab.is_visible(notice)
  set_aside(tab, ["A", "B", "C", "D", "E", "F"])
  tab.reload()
  expect in_not_kept(tab) == ["F", "E", "D", "C", "B"]
    and tab.is_visible("1 engine couldn't be read.")
  expect stored_text(tab, "not-kept").contains(damaged[1..])
}

test "two tabs share the row, and neither drops what the other has put there" {
  set_time_limit(2m)
  (first, second) = (open_tab("/"), open_tab("/"))
  set_aside(first, ["A"])
  set_aside(second, ["B"])
  set_aside(first, ["C"])
  second.click("B")
  first.click("Keep it")
  expect in_not_kept(first) == ["C", "A"] and in_not_kept(second) == ["C", "A"]
}

type Step = keep_it | scrap | undo | reload | fill_storage | free_storage | nothing
type Choice = classic | surprise | from_garage | from_not_kept

fn click_if_there(tab: BrowserTab, target: Str) -> ignorable Bool {
  is_there = tab.count(target) > 0 and tab.is_enabled(target)
  if is_there { tab.click(target) }
  is_there
}

fn is_stored(tab: BrowserTab, key: Str, name: Str) -> Bool {
  stored_text(tab, key).contains(`"name":` + json.quote(name))
}

test "whatever came before, a choice leaves my engine in one of the rows, or says that it hasn't" {
  set_time_limit(5m)
  var rng = random.new(each(0..2))
  tab = open_tab("/")
  for round in 0..16 {
    if rng.below(4) > 0 { tab.type("Name", "Mine {round}") }
    for _ in 0..2 {
      match Step.all[rng.below(Step.all.size)] {
        :keep_it => if tab.is_visible("Keep it") { tab.click("Keep it") }
        :scrap => click_if_there(tab, css(".garage > span:last-of-type .scrap"))
        :undo => click_if_there(tab, css("[aria-label=Undo]"))
        :reload => tab.reload()
        :fill_storage => tab.set_storage_full(true)
        :free_storage => tab.set_storage_full(false)
        :nothing => {}
      }
    }

    mine = tab.value("Name")
    match Choice.all[round % 4] {
      :classic => tab.click("Single")
      :surprise => tab.click("Surprise me")
      :from_garage => click_if_there(tab, css(".garage > span:last-of-type [aria-pressed]"))
      :from_not_kept => click_if_there(tab, css(".not-kept > span:last-of-type [aria-pressed]"))
    }

    if mine.starts_with("Mine") and tab.value("Name") != mine {
      is_saved = is_stored(tab, "garage", mine) or is_stored(tab, "not-kept", mine)
      is_told = tab.has_text(css("main"), "only Undo has {mine}.")
      expect is_saved or is_told
    }
  }
}
