// The car, seen from its right. It stands on the origin, and wears the engine's own cylinders and
// pipes.
import ../car { Car }
import ../engine { Engine, cycle_degrees }

pub view Racer(engine: Engine, car: Car, time: F64) {
  live tail_x = -40.0 - F64(engine.right_tailpipe) * 0.5

  <Puffs engine={engine} time={time} from_x={@tail_x}/>
  <ellipse class="shadow" rx="175" ry="6"/>
  <g transform="rotate({-0.8 * car.throttle} -105 -30)">
    for at, cylinder in engine.cylinders key at {
      <path
        class="trumpet side-{cylinder.side.name}"
        d="M{cylinder_x(engine, at) - 2.0} -70v-16l-2 -6h8l-2 6v16Z"
      />
    }
    <Driver speed={car.speed} time={time}/>
    <path
      class="body"
      d="M-182 -46Q-150 -78 -84 -94Q-70 -96 -68 -72Q-40 -58 -14 -82L120 -74Q172 -68 172 -46Q172 -22 140 -20H-110Q-160 -24 -182 -46Z"
    />
    <path class="gleam" d="M-160 -58Q-128 -80 -86 -89M-8 -77L120 -70Q150 -66 161 -58"/>
    <circle class="roundel" cx="-44" cy="-48" r="14"/>
    <text x="-44" y="-42">"{engine.cylinders.size}"</text>
    for at, cylinder in engine.cylinders key at {
      if cylinder.side == :right {
        <path class="exhaust" d="M{cylinder_x(engine, at)} -62q-2 34 -30 34H{@tail_x}"/>
      }
    }
  </g>
  <Wheel x={-108.0} meters={car.position}/>
  <Wheel x={128.0} meters={car.position}/>
  if car.shift_steps_left > 0 {
    <path class="flame" d="M{@tail_x} -28q-18 -14 -58 0q40 14 58 0"/>
  }
}

fn cylinder_x(engine: Engine, at: Int) -> F64 {
  56.0 + 9.5 * (F64(engine.cylinders.size - 1) / 2.0 - F64(at))
}

// The puffs are spaced as the firings are, though they're slowed down enough to be seen.
view Puffs(engine: Engine, time: F64, from_x: F64) {
  for at, cylinder in engine.cylinders key at {
    age = (time * 2.0 - F64(cylinder.angle) / F64(cycle_degrees)).floor_mod(1.0)
    <circle
      class="puff side-{cylinder.side.name}"
      cx={from_x - 260.0 * age}
      cy={-28.0 - 30.0 * age * age}
      r={4.0 + 18.0 * age}
      opacity={0.7 * (1.0 - age)}
    />
  }
}

view Driver(speed: F64, time: F64) {
  live lift = min(speed / 15.0, 1.0)
  live flutter = 5.0 * @lift * (time * 30.0).sin()

  <path
    class="scarf"
    d="M-48 -86q-20 {-14.0 * @lift + @flutter} {-24.0 - 36.0 * @lift} {14.0 - 28.0 * @lift - @flutter}"
  />
  <path class="coat" d="M-64 -60q0 -28 18 -28q16 4 26 24Z"/>
  <circle class="face" cx="-45" cy="-97" r="11"/>
  <path class="coat" d="M-56 -90a13 13 0 1 1 23 -11h-13Z"/>
  <path class="windscreen" d="M-10 -82l-9 -16"/>
}

view Wheel(x: F64, meters: F64) {
  <g transform="translate({x} -31) rotate({meters * 28.0})">
    <circle class="tire" r="26"/>
    <path class="spokes" d="M-21 0H21M0 -21V21M-15 -15L15 15M15 -15L-15 15"/>
    <circle class="spokes" r="21"/>
    <circle class="roundel" r="5"/>
  </g>
}
