// The gears, and the engine speed at which the driver leaves each one.
import json { Json }

pub const most_gears = 7
pub const lowest_ratio = 20
pub const highest_ratio = 240
pub const lowest_shift_rpm = 3000
pub const highest_rpm = 18_000

// How far the car rolls for each turn of its wheels.
const wheel_meters = 2.0

pub type Rpm = Int where 1 <= it <= highest_rpm
pub type ShiftRpm = Int where lowest_shift_rpm <= it <= highest_rpm

// Turns of the engine for ten turns of the wheels, so 85 is shown as 8.5.
pub type Ratio = Int where lowest_ratio <= it <= highest_ratio

// Gears are counted from 0 in the code, and from 1 on the page.
pub type Gearbox { pub readonly ratios: List<Ratio>, pub shift_rpm: ShiftRpm }
  claim are_in_order(@ratios)

pub Gearbox is Json

// There's at least one gear, and a higher gear is always a faster one.
pub fn are_in_order(ratios: [Ratio]) -> Bool {
  1 <= ratios.size <= most_gears and every higher in 0..ratios.size {
    every lower in 0..higher { ratios[higher] < ratios[lower] }
  }
}

pub fn Gearbox.new(take ratios: List<Ratio>, shift_rpm: ShiftRpm) -> Gearbox {
  require are_in_order(ratios)

  Gearbox { ratios, shift_rpm }
}

pub fn Gearbox.top_gear(self) -> Size { @ratios.size - 1 }

// The engine speed that goes with a road speed, which is in meters a second.
pub fn Gearbox.rpm_at(self, gear: Size, speed: F64) -> F64 {
  speed / wheel_meters * 60.0 * F64(@ratios[gear]) / 10.0
}

// The road speed at which this gear brings the engine to its shift speed.
pub fn Gearbox.top_speed(self, gear: Size) -> F64 { F64(@shift_rpm) / @rpm_at(gear, 1.0) }

// Sets one gear, and pushes the others aside as far as it takes to keep them in order. The gear
// stops short of the end of the range if the others need the room.
pub fn Gearbox.set_ratio(edit self, gear: Size, wanted: Ratio) {
  require gear < @ratios.size
  claim @ratios.size == old @ratios.size

  ratio = Int(wanted).clamp(lowest_ratio + @top_gear() - gear, highest_ratio - gear)
  @ratios = List.filled_by(@ratios.size, other => {
    limit = ratio + gear - other
    if other < gear {
      Ratio(max(@ratios[other], limit))
    } else if other > gear {
      Ratio(min(@ratios[other], limit))
    } else {
      Ratio(ratio)
    }
  })
}

// Adds a top gear that's a usual step above the last, unless the gearbox is full.
pub fn Gearbox.add_gear(edit self) {
  claim @ratios.size == min(old @ratios.size + 1, most_gears)

  if @ratios.size == most_gears { return }
  top = @top_gear()
  if @ratios[top] == lowest_ratio { @set_ratio(top, lowest_ratio + 1) }
  @ratios.push(max(@ratios[top] * 5 / 6, lowest_ratio))
}

// Takes out the top gear, unless it's the only one.
pub fn Gearbox.remove_gear(edit self) {
  claim @ratios.size == max(old @ratios.size - 1, 1)

  @ratios.truncate(max(@top_gear(), 1))
}
