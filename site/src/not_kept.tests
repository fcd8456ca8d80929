import json
import random
import test_tabs { BrowserTab, css, open_tab }

with test_tabs

fn not_kept(tab: BrowserTab) -> Text { tab.texts(css(".not-kept button")).join(" ") }

test "an engine that's replaced by a classic outlasts a reload, and leaves the row when it's kept" {
  set_time_limit(2m)
  tab = open_tab("/")
  tab.type("Name", "Mine")
  tab.type("Angle of cylinder 2", "600")
  tab.click("V12")
  tab.reload()
  expect tab.value("Name") == "Grand Duchess" and not_kept(tab) == "Mine"
  expect tab.is_visible("Not kept") and not tab.is_visible("Your garage")

  tab.click("Mine")
  expect tab.value("Angle of cylinder 2") == "600" and not_kept(tab) == "Mine"
  tab.click("Keep it")
  expect tab.texts(css(".garage [aria-pressed]")) == ["Mine"]
  expect tab.is_visible("Your garage") and not tab.is_visible("Not kept")
}

type Step = keep_it | scrap | undo | reload | fill_storage | free_storage | nothing
type Choice = classic | surprise | from_garage | from_not_kept

fn click_if_there(tab: BrowserTab, target: Str) -> ignorable Bool {
  is_there = tab.count(target) > 0 and tab.is_enabled(target)
  if is_there { tab.click(target) }
  is_there
}

fn is_stored(tab: BrowserTab, key: Str, name: Str) -> Bool {
  (tab.stored(:local, key) else "").contains(`"name":` + json.quote(name))
}

test "whatever came before, a choice leaves my engine in one of the rows, or says that it hasn't" {
  set_time_limit(5m)
  var rng = random.new(each(0..2))
  tab = open_tab("/")
  for round in 0..16 {
    if rng.below(4) > 0 { tab.type("Name", "Mine {round}") }
    for _ in 0..2 {
      match Step.all[rng.below(Step.all.size)] {
        :keep_it => if tab.is_visible("Keep it") { tab.click("Keep it") }
        :scrap => click_if_there(tab, css(".garage > span:last-of-type .scrap"))
        :undo => click_if_there(tab, css("[aria-label=Undo]"))
        :reload => tab.reload()
        :fill_storage => tab.set_storage_full(true)
        :free_storage => tab.set_storage_full(false)
        :nothing => {}
      }
    }

    mine = tab.value("Name")
    match Choice.all[round % 4] {
      :classic => tab.click("Single")
      :surprise => tab.click("Surprise me")
      :from_garage => click_if_there(tab, css(".garage > span:last-of-type [aria-pressed]"))
      :from_not_kept => click_if_there(tab, css(".not-kept > span:last-of-type [aria-pressed]"))
    }

    if mine.starts_with("Mine") and tab.value("Name") != mine {
      is_saved = is_stored(tab, "garage", mine) or is_stored(tab, "not-kept", mine)
      is_told = tab.has_text(css("main"), "only Undo has {mine}.")
      expect is_saved or is_told
    }
  }
}
