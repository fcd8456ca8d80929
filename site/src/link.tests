import ./examples { firing_at }

test "any engine comes back from its link" (engine: Engine) {
  expect decode(encode(engine)) == engine
}

test "a link to an engine that breaks a limit is refused" {
  (good, bad) = each(
    (`"angle":0`, `"angle":720`),
    (`"header":60`, `"header":0`),
    (`"muffler":20`, `"muffler":-900`),
    (`"shift_rpm":6000`, `"shift_rpm":99999`),
    ("[120,80", "[80,120"),
  )
  expect decode(codec.base64_url(json.encode(firing_at([0])).replace(good, bad))) is none
}
