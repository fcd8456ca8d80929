import test_tabs { css, open_blank_tab, open_tab }

with test_tabs

test "the car wears the engine that's chosen, even after a reload" {
  tab = open_tab("/")
  expect (tab.count(css(".trumpet")), tab.count(css(".exhaust"))) == (8, 4)
  tab.click("Inline five")
  tab.reload()
  expect (tab.count(css(".trumpet")), tab.count(css(".exhaust"))) == (5, 5)
  expect tab.texts(css(".shelf [aria-pressed=true]")) == ["Inline five"]
  tab.click("Surprise me")
  expect tab.count(css(".shelf [aria-pressed=true]")) == 0
}

test "a saved engine that's damaged gives way to the first one" {
  tab = open_blank_tab()
  tab.store(:local, "engine", `{"name":"Broken","cylinders":[]}`)
  tab.visit("/")
  expect tab.texts(css(".shelf [aria-pressed=true]")) == ["Cross-plane V8"]
}
