// One cycle as a clock face, round which the cylinders can be dragged.
import math { tau }
import ../engine { Angle, Engine, cycle_degrees }
import ../workshop

const ring_radius = 118.0
const snap_degrees = 5

data Hold { cylinder: Size, pointer: Int }

pub view Dial() {
  var held: Hold? = none

  // Undo, or another tab, may take a knob away in the middle of a drag, and its release with it.
  task let_go {
    restart on workshop.engine.cylinders.size

    @held = none
  }

  fn drag(event: PointerEvent) {
    hold = @held else return
    if hold.pointer != event.id { return }
    angle = angle_toward(event.x - event.width / 2.0, event.y - event.height / 2.0)
    workshop.adjust("angle {hold.cylinder}", it => it.cylinders[hold.cylinder].angle = angle)
  }

  <svg
    class="drawing dial"
    viewBox="-170 -170 340 340"
    role="img"
    aria-label="The firing angles round one cycle"
    on.pointermove={drag(event)}
    on.pointerup={@held = none}
    on.pointercancel={@held = none}
  >
    <Face/>
    for at, cylinder in workshop.engine.cylinders key at {
      (x, y) = point_at(cylinder.angle, knob_radius(workshop.engine, at))
      (inner_x, inner_y) = point_at(cylinder.angle, 48.0)
      <path class="spoke side-{cylinder.side.name}" d="M{inner_x} {inner_y}L{x} {y}"/>
      <g
        class="knob side-{cylinder.side.name}"
        transform="translate({x} {y})"
        on.pointerdown={if event.button == 0 { @held = Hold { cylinder: at, pointer: event.id } }}
        on.pointermove={}
      >
        <circle r="16"/>
        <text>"{at + 1}"</text>
      </g>
    }
  </svg>
}

view Face() {
  <circle class="ring" r={ring_radius}/>
  for degrees in 0..cycle_degrees by 15 {
    <path
      class="tick"
      transform="rotate({F64(degrees) / 2.0})"
      d="M0 -138v{if degrees % 90 == 0 { -7 } else { -3 }}"
    />
  }
  for degrees in 0..cycle_degrees by 90 {
    (x, y) = point_at(degrees, 158.0)
    <text class="scale" x={x} y={y}>"{degrees}°"</text>
  }
  <text class="scale" y="-8">"one cycle is"</text>
  <text class="scale" y="8">"two turns"</text>
}

fn point_at(degrees: Int, radius: F64) -> (F64, F64) {
  turn = tau * F64(degrees) / F64(cycle_degrees)
  ((radius * turn.sin()).round_to(1), (-radius * turn.cos()).round_to(1))
}

fn angle_toward(x: F64, y: F64) -> Angle {
  snaps = x.atan2(-y) / tau * F64(cycle_degrees / snap_degrees)
  (snaps.round().to_int_clamped() * snap_degrees).floor_mod(cycle_degrees)
}

// A knob moves inward for each earlier one that it would cover, by less each time.
fn knob_radius(engine: Engine, at: Size) -> F64 {
  covered = engine.cylinders[..at].count(other => {
    apart = (other.angle - engine.cylinders[at].angle).abs()
    min(apart, cycle_degrees - apart) < 24
  })

  ring_radius - 80.0 * F64(covered) / F64(covered + 2)
}
