// How the page writes its figures.

pub fn kilometers_per_hour(meters_per_second: F64) -> Text {
  "{(meters_per_second * 3.6).to_fixed(0)} km/h"
}

pub fn signed(value: F64) -> Text {
  digits = value.abs().to_fixed(1)
  if digits == "0.0" { digits } else if value > 0.0 { "+{digits}" } else { "−{digits}" }
}

expect kilometers_per_hour(25.0) == "90 km/h"
expect [1.26, -1.26, -0.01].map(signed) == ["+1.3", "−1.3", "0.0"]
