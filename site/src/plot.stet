// Turns lists of numbers into the shapes of SVG paths.

// A line through these heights, spaced evenly from `left` to `right`.
pub fn line(heights: [F64], left: F64, right: F64) -> Text {
  step = (right - left) / F64(max(heights.size - 1, 1))
  var path = ""
  for at, y in heights {
    path.add(if at == 0 { "M" } else { "L" })
    path.add("{(left + F64(at) * step).round_to(1)} {y.round_to(1)}")
  }

  path
}

// Moves labels along a line until they're `room` apart, without taking any past `end`.
pub fn spread(places: [Int], room: Int, end: Int) -> List<Int> {
  var moved = List<Int>()
  for at, place in places {
    earliest = if at == 0 { place } else { max(place, moved[at - 1] + room) }
    moved.push(min(earliest, end - room * (places.size - 1 - at)))
  }

  moved
}

expect spread([0, 1, 50, 98, 99], 10, 100) == [0, 10, 50, 90, 100]
expect line([5.0, 1.26, 3.0], 10.0, 20.0) == "M10 5L15 1.3L20 3"
