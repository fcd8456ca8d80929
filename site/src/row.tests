import ./examples { named }

test "any list of engines is read, and written back the same" (engines: List<Engine>) {
  row = Row.read(json.encode(engines))
  expect row.engines() == engines and row.unreadable_count() == 0
  expect row.text() == json.encode(engines)
}

test "whatever takes an engine's place, the others are read and it's written back" (
  before: Engine,
  damage: Text,
  after: Engine,
) {
  var row = Row.read("[{json.encode(before)},{damage},{json.encode(after)}]")
  expect row.engines() == [before, after]
  row.remove(before)
  row.remove(after)
  expect row.text().contains(damage.trim())
}

test "whichever character of an engine is lost or changed, its neighbors are still read" {
  // These names look like the joint between two engines.
  (first, last) = (named(`}},{"name":"`), named(`"shift_rpm":1}}]\`))
  middle = json.encode(named("Two"))
  stray = each("", `"`, `\`, "\{", "}", "[", "]", ",", "x")
  for at in 0..middle.size {
    damaged = "{middle[..at]}{stray}{middle[at + 1..]}"
    var row = Row.read("[{json.encode(first)},{damaged},{json.encode(last)}]")
    row.add(named("New"))
    saved = Row.read(row.text())
    expect saved.engines().first() == first and saved.engines().ends_with([last, named("New")])
    expect saved.engines().size + saved.unreadable_count() >= 4 and saved.text().contains(damaged)
  }
}

test "a list that's cut short still gives the engines before the cut" {
  engines = [named("One"), named("Two"), named("Six")]
  whole = json.encode(engines)
  for size in 1..whole.size {
    var row = Row.read(whole[..size])
    complete = engines[..size / (json.encode(engines[0]).size + 1)]
    expect row.engines() == complete and row.is_illegible == complete.is_empty()
    row.add(named("New"))
    expect Row.read(row.text()).engines() == complete + [named("New")]
  }
}

test "damaged engines that lie side by side are each counted" {
  good = json.encode(named("One"))
  bad = good.replace(":20", each(":101", ":2o"))
  expect Row.read("[{bad},{bad},{good},{bad}]").unreadable_count() == 3
}

expect Row.read("").is_empty() and Row.read("[]").is_empty()

type Letter = a | b | c | d | e | f | g

test "the latest five are those that were last put first, or spared" (
  steps: List<(Letter, Letter)>,
) {
  var row = Row.read("[null]"), expected = List<Letter>()
  for (replaced, chosen) in steps {
    row.put_first(named(replaced.name), named(chosen.name))
    row = Row.read(row.text())

    expected = [replaced] + expected.filter(letter => letter != replaced)
    if expected.size == 6 {
      _ = expected.remove(if expected[5] == chosen { 4 } else { 5 })
    }

    expect row.engines() == expected.map(letter => named(letter.name))
    expect row.unreadable_count() == 1
  }
}

test "damage that looks like a space, but isn't one in JSON, is written back too" {
  text = "[{json.encode(named("One"))},\u{85}]"
  expect Row.read(text).text() == text
}
