// How the car goes by, and where it's heard from. None of this is part of the engine.
import json { Json }
import ./gearbox { most_gears }

pub const lowest_speed = 20
pub const highest_speed = 350
pub const nearest_listener = 4
pub const farthest_listener = 60

// In km/h.
pub type Speed = Int where lowest_speed <= it <= highest_speed, "A speed is from 20 to 350 km/h."

// A gear as the page counts it, from 1.
pub type GearNumber = Int where 1 <= it <= most_gears

// How many meters from the road the listener stands.
pub type Setback = Int where nearest_listener <= it <= farthest_listener

pub table Run | label: Str {
  flat_out    | "Flat out"
  steady      | "Steady"
  braking     | "Braking"
}

pub Run is Json

// The speed and the gear are as they were asked for, whatever the engine can do. No gear is Auto.
pub data Plan is Json {
  run: Run = :flat_out,
  speed: Speed = 120,
  gear: GearNumber? = none,
  setback: Setback = 10,
}
