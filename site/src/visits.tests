// Helpers for the page tests.
import json
import test_tabs { BrowserTab, open_blank_tab }
import ./engine { Engine }

// Opens the page as if this engine had been left in the workshop.
pub fn open_with(engine: Engine) -> BrowserTab {
  tab = open_blank_tab()
  tab.store(:local, "engine", json.encode(engine))
  tab.visit("/")
  tab.set_frame_rate(10)
  tab
}
