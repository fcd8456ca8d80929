// Turns lists of numbers into the shapes of SVG paths.

// A line through these heights, spaced evenly from `left` to `right`.
pub fn line(heights: [F64], left: F64, right: F64) -> Text {
  step = (right - left) / F64(max(heights.size - 1, 1))
  var path = ""
  for at, y in heights {
    path.add(if at == 0 { "M" } else { "L" })
    path.add("{(left + F64(at) * step).round_to(1)} {y.round_to(1)}")
  }

  path
}

// The biggest value, whatever its sign.
pub fn peak(values: [F64]) -> F64 {
  var most = 0.0
  for value in values { most = max(most, value.abs()) }
  most
}

expect line([5.0, 1.26, 3.0], 10.0, 20.0) == "M10 5L15 1.3L20 3"
expect peak([1.0, -3.0, 2.0]) == 3.0
