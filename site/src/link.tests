import ./examples { firing_at }

test "any engine comes back from its link" (engine: Engine) {
  expect decode(encode(engine)) == engine
}

test "a link to an engine that breaks a limit is refused" {
  (good, bad) = each(
    (`"angle":0`, `"angle":720`),
    (`"header":60`, `"header":0`),
    (`"muffler":20`, `"muffler":-900`),
    (`"shift_rpm":6000`, `"shift_rpm":99999`),
    ("[120,80", "[80,120"),
  )
  expect decode(codec.base64_url(json.encode(firing_at([0])).replace(good, bad))) is none
}

fn parameter(query: Str, name: Str) -> Text? {
  for pair in query.split('&') {
    if pair.strip_prefix("{name}=") is some(value) { return value }
  }

  none
}

test "any run comes back from its link, with its engine" (engine: Engine, plan: Plan) {
  text = query(engine, plan)
  expect read_plan(name => parameter(text, name)) == plan
  expect decode(parameter(text, "engine") else "") == engine
}

test "a link with a setting out of range is refused" {
  text = each(
    "run=flying",
    "run=",
    "speed=19",
    "speed=351",
    "speed=120.5",
    "speed=99999999999999999999",
    "gear=0",
    "gear=8",
    "gear=top",
    "distance=3",
    "distance=61",
  )
  expect read_plan(name => parameter(text, name)) is none
}

test "a link that's cut short anywhere has no engine" {
  text = query(firing_at([0]), Plan { run: :steady, speed: 350 })
  for size in 0..text.size {
    expect decode(parameter(text[..size], "engine") else "") is none
  }
}
