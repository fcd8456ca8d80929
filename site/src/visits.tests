// Helpers for the page tests.
import json
import test_tabs { BrowserTab, css, open_blank_tab, open_tab, wait }
import ./engine { Engine }
import ./speaker { AudioClock }

// An audio clock that keeps the test's time, once its speakers have woken. Each stall is from and
// to so long after that.
pub data FakeAudioClock {
  wakes_at: Moment = Moment.from_ms(0),
  stalls: List<(Duration, Duration)> = [],
  seconds_to_ear: F64 = 0.0,
}

pub FakeAudioClock is AudioClock {
  fn now(self) -> F64 {
    awake = max((Clock.now() - @wakes_at).ms(), 0)
    stalled = @stalls.sum(((from, to)) => awake.clamp(from.ms(), to.ms()) - from.ms())
    F64(awake - stalled) / 1000.0
  }

  fn latency(self) -> F64 { @seconds_to_ear }
}

// A fake sees no time pass in a wait during which the page stands still.
pub fn pass(time: Duration) {
  for _ in 0..time.ms() / 100 { wait(100ms) }
}

// Opens the page as if this engine had been left in the workshop.
pub fn open_with(engine: Engine) -> BrowserTab {
  tab = open_blank_tab()
  tab.store(:local, "engine", json.encode(engine))
  tab.visit("/")
  tab.set_frame_rate(10)
  tab
}

pub fn open_on_phone() -> BrowserTab {
  tab = open_blank_tab()
  tab.add_touch_screen()
  tab.resize(375, 740)
  tab.visit("/")
  tab.set_frame_rate(10)
  tab
}

// The engine speed, the gear and the road speed.
pub fn dashboard(tab: BrowserTab) -> List<Text> { tab.texts(css(".dashboard dd")) }

// The names of the engines that each row shows.
pub fn in_garage(tab: BrowserTab) -> List<Text> { tab.texts(css(".garage [aria-pressed]")) }

pub fn in_not_kept(tab: BrowserTab) -> List<Text> { tab.texts(css(".not-kept button")) }

pub fn stored_text(tab: BrowserTab, key: Str) -> Text { tab.stored(:local, key) else "" }

pub fn chosen_run(tab: BrowserTab) -> List<Text> { tab.texts(css(".runs [aria-pressed=true]")) }

// The run, its speed and gear, and the distance from the road.
pub fn run_settings(tab: BrowserTab) -> List<Text> {
  chosen_run(tab) + ["Speed", "Gear", "From the road"].map(label => tab.value(label))
}

pub fn ask_for(tab: BrowserTab, speed: Int, gear: Str) {
  tab.type("Speed", "{speed}")
  tab.press("enter")
  tab.type("Gear", gear)
}

// None of these is a default.
pub const braking_settings: List<Text> = ["Braking", "150", "5", "25"]

pub fn open_braking() -> BrowserTab {
  tab = open_tab("/")
  tab.click("Braking")
  ask_for(tab, 150, "5")
  tab.type("From the road", "25")
  tab
}

pub fn open_steady() -> BrowserTab {
  tab = open_tab("/")
  tab.click("Steady")
  tab
}

// No recording is ready while a slider keeps moving.
pub fn keep_changing(tab: BrowserTab) {
  for meters in 11..21 {
    tab.type("From the road", "{meters}")
    wait(100ms)
  }
}
