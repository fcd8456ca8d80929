// How the page writes its figures.

// In whole km/h, without the unit.
pub fn speed(meters_per_second: F64) -> Text { (meters_per_second * 3.6).to_fixed(0) }

pub fn kilometers_per_hour(meters_per_second: F64) -> Text { "{speed(meters_per_second)} km/h" }

pub fn signed(value: F64) -> Text {
  digits = value.abs().to_fixed(1)
  if digits == "0.0" { digits } else if value > 0.0 { "+{digits}" } else { "−{digits}" }
}

expect kilometers_per_hour(25.0) == "90 km/h"
expect [1.26, -1.26, -0.01].map(signed) == ["+1.3", "−1.3", "0.0"]

// A paste or a link can bring in characters that an SVG file can't hold, so those become spaces.
pub fn title(name: Str) -> Text {
  var shown = ""
  for letter in name.chars {
    shown.push_char(if letter < ' ' or letter is '\u{fffe}' | '\u{ffff}' { ' ' } else { letter })
  }

  if shown.is_blank() { "Nameless engine" } else { shown.trim() }
}

const dots_and_spaces = ascii_set(". ")

// A browser drops the dots that begin a file's name, even the extension's own. It takes out
// whatever else the name can't hold.
pub fn file_stem(name: Str) -> Text {
  title(title(name).trim_start_chars(dots_and_spaces)).lower_ascii().replace(" ", "-")
}

expect file_stem(" Red Tenor ") == "red-tenor" and file_stem(" ") == "nameless-engine"
