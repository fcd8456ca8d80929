import test_tabs { open_tab }
import ./visits {
  ask_for, braking_settings, chosen_run, dashboard, in_garage, open_braking, open_steady,
  run_settings,
}

with test_tabs

test "the run, its settings and the distance outlast a reload" {
  tab = open_braking()
  tab.reload()
  expect run_settings(tab) == braking_settings
}

test "damaged settings give way to the defaults, and no engine is lost" {
  set_time_limit(2m)
  tab = open_steady()
  tab.type("Name", "Mole")
  tab.click("Keep it")
  tab.type("Name", "Vole")
  tab.store(
    :local,
    "plan",
    each(
      `{"run":"steady","speed":351,"gear":5,"setback":25}`,
      `{"run":"flying","speed":150,"gear":5,"setback":25}`,
      `{"run":"steady","speed":150,"ge`,
    ),
  )
  tab.reload()
  expect chosen_run(tab) == ["Flat out"]
  tab.click("Steady")
  tab.reload()
  expect run_settings(tab) == ["Steady", "120", "", "10"]
  expect tab.value("Name") == "Vole" and in_garage(tab) == ["Mole"]
}

test "a setting that's missing, or whose name is damaged, alone goes back to its default" {
  tab = open_steady()
  speed = each("", `"spead":200,`)
  tab.store(:local, "plan", `{"run":"steady",` + speed + `"gear":3,"setback":30}`)
  tab.reload()
  expect run_settings(tab) == ["Steady", "120", "3", "30"]
}

test "two tabs share the settings, and each keeps what the other has set" {
  (first, second) = (open_steady(), open_tab("/"))
  first.type("Speed slider", "150")
  second.type("Gear", "5")
  first.type("From the road", "25")
  for tab in [first, second] { expect run_settings(tab) == ["Steady", "150", "5", "25"] }
}

test "the settings still work when the browser can't save them" {
  tab = open_tab("/")
  tab.set_storage_full(true)
  tab.click("Steady")
  ask_for(tab, 150, "5")
  expect dashboard(tab) == ["4,625 rpm", "5 of 5", "150 km/h"]
}
