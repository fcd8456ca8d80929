import test_tabs { BrowserTab, css, open_tab }

with test_tabs

fn not_kept(tab: BrowserTab) -> Text { tab.texts(css(".not-kept button")).join(" ") }

test "an engine that's replaced by a classic outlasts a reload, and leaves the row when it's kept" {
  set_time_limit(2m)
  tab = open_tab("/")
  tab.type("Name", "Mine")
  tab.type("Angle of cylinder 2", "600")
  tab.click("V12")
  tab.reload()
  expect tab.value("Name") == "Grand Duchess" and not_kept(tab) == "Mine"
  expect tab.is_visible("Not kept") and not tab.is_visible("Your garage")

  tab.click("Mine")
  expect tab.value("Angle of cylinder 2") == "600" and not_kept(tab) == "Mine"
  tab.click("Keep it")
  expect tab.texts(css(".garage [aria-pressed]")) == ["Mine"]
  expect tab.is_visible("Your garage") and not tab.is_visible("Not kept")
}
