// The trip from above. Each ring is a sound that's spreading from where the car made it, so the
// rings crowd together ahead of the car and draw apart behind it.
import ../trip { Trip, speed_of_sound }

const listener_x = 180.0
const road_y = 76.0
const rings_per_second = 12.0
const ring_count = 16

pub view Overhead(trip: Trip, time: F64) {
  // The place where the car is first heard is in the picture, and so is the farthest listener.
  live scale = 160.0 / max(trip.listener.along - trip.heard(0.0).car.position, 110.0)
  live start_x = listener_x - trip.listener.along * @scale
  live car_x = @start_x + trip.car(time).position * @scale
  live heard_x = @start_x + trip.heard(time).car.position * @scale
  live listener_y = road_y + trip.listener.aside * @scale

  <svg
    class="drawing overhead"
    viewBox="0 0 360 185"
    role="img"
    aria-label="The road from above, with rings of sound spreading from the car"
  >
    <path class="road" d="M-360 {road_y}H720"/>
    for age, sent in ring_times(trip, time) key age {
      <circle
        class="ring"
        cx={@start_x + trip.car(sent).position * @scale}
        cy={road_y}
        r={(time - sent) * speed_of_sound * @scale}
        opacity={0.55 - 0.4 * (time - sent)}
      />
    }
    <path class="ray" d="M{@heard_x} {road_y}L{listener_x} {@listener_y}"/>
    <circle class="heard" cx={@heard_x.round()} cy={road_y} r="6"/>
    <circle class="car" cx={@car_x.round()} cy={road_y} r="4"/>
    <circle class="you" cx={listener_x} cy={@listener_y.round()} r="3.5"/>
    <text x={listener_x} y={@listener_y + 17.0}>"you"</text>
    if time == 0.0 {
      <text class="caption" x={listener_x} y={road_y - 18.0}>
        "The car starts {trip.listener.along.to_fixed(0)} m up the road."
      </text>
    }
  </svg>
}

// When each ring set off, newest first.
fn ring_times(trip: Trip, time: F64) -> List<F64> {
  newest = (time * rings_per_second).floor()
  List
    .filled_by(ring_count, age => (newest - F64(age)) / rings_per_second)
    .filter(sent => -F64(trip.head_start()) <= sent <= time)
}
