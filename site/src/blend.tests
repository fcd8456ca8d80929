import ./classics { Classic }
import ./examples { thunder }
import ./plan { Plan }
import ./recording { record }

// One second in which each ear's level never changes.
fn held(left: Level, right: Level) -> Recording {
  Recording { left: List.filled(44_100, left), right: List.filled(44_100, right) }
}

fn ears_at(recording: Recording, at: Int) -> (Int, Int) {
  (Int(recording.left[at]), Int(recording.right[at]))
}

fn largest_step(levels: [Level]) -> Int {
  List.filled_by(levels.size - 1, at => (Int(levels[at + 1]) - levels[at]).abs()).max() else 0
}

test "a blend takes half a second, keeps its power, and has each sound at 71% halfway" {
  mix = blend(held(10_000, 0), held(0, 10_000), 1000)
  expect ears_at(mix, 1000) == (10_000, 0) and ears_at(mix, 1002) == (10_000, 1)
  expect ears_at(mix, 12_025) == (7071, 7071)
  expect ears_at(mix, 23_048) == (1, 10_000) and ears_at(mix, 23_050) == (0, 10_000)
  for at, left in mix.left {
    expect F64(left).hypot(F64(mix.right[at])).is_near(10_000.0, 1.0)
  }
}

test "two loud sounds are lifted just to the ceiling, by the same share in both ears" {
  // Halfway, each can have only 16,384 / 28,000 of its strength, which is 58.5%.
  expect ears_at(blend(held(14_000, 1000), held(14_000, 0), 0), 11_025) == (16_384, 585)
  expect ears_at(blend(held(0, -14_000), held(1000, -14_000), 0), 11_025) == (585, -16_384)
}

test "loud sounds that don't add up to too much keep their 71%" {
  expect ears_at(blend(held(14_000, 1000), held(-14_000, 0), 0), 11_025) == (0, 707)
}

test "a sound that hasn't changed goes on as it was" (left: Level, right: Level) {
  is_same = blend(held(left, right), held(left, right), 1000) == held(left, right)
  expect is_same
}

test "no blend clicks or is clipped, even if it begins in the middle of another" (
  first: Level,
  second: Level,
  third: Level,
) {
  mix = blend(blend(held(first, 1), held(second, 2), 100), held(third, 3), 100 + each(0, 9000))
  expect largest_step(mix.left) <= 4
  expect ears_at(mix, 0) == (Int(first), 1) and ears_at(mix, 31_150) == (Int(third), 3)

  samples = fades(held(first, 0).left[..22_050], held(second, 0).left[..22_050])
  lift = safe_lift(samples)
  for fade in samples {
    expect (fade.plain + lift * (fade.full - fade.plain)).abs() < 16_384.001
  }
}

test "a blend that the end cuts short goes at its usual pace" {
  mix = blend(held(10_000, 0), held(0, 10_000), 33_074)
  expect mix.left.size == 44_100 and ears_at(mix, 44_099) == (7071, 7071)
  expect ears_at(blend(held(10_000, 0), held(0, 10_000), 44_100), 44_099) == (10_000, 0)
}

test "two classics that blend as the car passes would be too loud, and sag only a little" {
  plan = Plan { run: :steady }
  (from, to) = (record(thunder(), plan), record(Classic.v12.engine(), plan))
  (start, end) = (341_775, 363_825)
  expect fades(from.left[start..end], to.left[start..end]).any(fade => fade.full.abs() > 16_384.0)

  mix = blend(from, to, start)
  expect (mix.left + mix.right).count(level => Int(level).abs() == 16_384) == 1

  // A plain fade would keep only two thirds of their power.
  powers = [mix, from, to].map(it => F64(it.left[start..end].sum(level => Int(level) * level)))
  expect powers[0] > 0.85 * (powers[1] + powers[2]) / 2.0
}
