// The lengths of the pipes, and a sketch of how they join up.
import math { pi, tau }
import ../engine {
  Engine, Side, cycle_degrees, longest_header, longest_tailpipe, shortest_header, shortest_tailpipe,
}
import ../player
import ../workshop
import ./fields { Slider }

const width = 340.0
const cylinder_y = 18.0
const collector_y = 160.0

pub view Pipes() {
  live cylinders = workshop.engine.cylinders

  <div class="editor">
    <div>
      <Sketch engine={workshop.engine}/>
      <p class="hint">
        "A longer pipe rings lower and delivers its pulse later, so unequal headers upset an even beat."
      </p>
    </div>
    <div>
      <h3>"Headers"</h3>
      for at, cylinder in @cylinders key at {
        <div class="side-{cylinder.side.name}">
          <Slider
            label="Header {at + 1}"
            amount={cylinder.header}
            shown="{cylinder.header} cm"
            low={shortest_header}
            high={longest_header}
            on.slide={workshop.adjust("header {at}", it => it.cylinders[at].header = value)}
          />
        </div>
      }
      <button
        disabled={@cylinders.all(cylinder => cylinder.header == @cylinders[0].header)}
        on.click={workshop.change(it => it.match_headers())}
      >
        "Match the lengths"
      </button>
      <h3>"After they join"</h3>
      for side in workshop.engine.sides_in_use() key side {
        <div class="side-{side.name}">
          <Slider
            label="{side.label} tailpipe"
            amount={workshop.engine.tailpipe(side)}
            shown="{workshop.engine.tailpipe(side)} cm"
            low={shortest_tailpipe}
            high={longest_tailpipe}
            on.slide={workshop.adjust("{side.name} tailpipe", it => it.set_tailpipe(side, value))}
          />
        </div>
      }
      <Slider
        label="Muffler"
        amount={workshop.engine.muffler}
        shown="{workshop.engine.muffler}%"
        low={0}
        high={100}
        on.slide={workshop.adjust("muffler", it => it.muffler = value)}
      />
    </div>
  </div>
}

view Sketch(engine: Engine) {
  <svg
    class="drawing sketch"
    class.running={player.mode != :silent}
    viewBox="0 0 {width} 340"
    role="img"
    aria-label="A sketch of the pipes"
  >
    for side in engine.sides_in_use() key side {
      <g class="side-{side.name}"><Bank engine={engine} side={side}/></g>
    }
  </svg>
}

// One side's cylinders and pipes. The cylinders stand in a row, with the left side's first.
view Bank(engine: Engine, side: Side) {
  live members = engine.beats(side: side).flat_map(beat => beat.cylinders).sorted()
  live spacing = (width - 20.0) / F64(engine.cylinders.size)
  live bank_width = @spacing * F64(@members.size)
  live left = if side == :left { 10.0 } else { width - 10.0 - @bank_width }
  live collector_x = @left + @bank_width / 2.0

  for place, at in @members key at {
    cylinder = engine.cylinders[at]
    x = @left + (F64(place) + 0.5) * @spacing
    route = header_path(x, @collector_x, cylinder.header)
    <path class="casing" d={route}/>
    <path class="header" d={route}/>
    <path
      class="pulse"
      d={route}
      pathLength="100"
      style.animation-delay="{(cylinder.angle - cycle_degrees) * 2}ms"
    />
    <circle cx={x} cy={cylinder_y} r="12.5"/>
    <text x={x} y={cylinder_y}>"{at + 1}"</text>
  }
  <g transform="translate({@collector_x} {collector_y})">
    <Tailpipe length={20 + engine.tailpipe(side) / 2} bulge={engine.muffler / 5}/>
  </g>
}

view Tailpipe(length: Int, bulge: Int) {
  <path class="funnel" d="M-22 -22h38l-10 28h-12Z"/>
  <rect class="tailpipe" x="-6" y="-6" width="12" height={length} rx="3"/>
  <path class="funnel" d="M-6 {length - 9}l-4 14h20l-4 -14Z"/>
  if bulge > 0 {
    <rect
      class="muffler"
      x={-7 - bulge}
      y={length / 3 - 6}
      width={14 + 2 * bulge}
      height={length / 2}
      rx="7"
    />
  }
}

// Every header has about as far to go, so a longer one has to snake more on its way.
fn header_path(from_x: F64, to_x: F64, length: Int) -> Text {
  steps = 48
  swing = F64(length - shortest_header) / 5.0
  points = List.filled_by(steps + 1, step => {
    share = F64(step) / F64(steps)
    drift = (to_x - from_x) * (1.0 - (pi * share).cos()) / 2.0
    x = from_x + drift + swing * (pi * share).sin() * (2.0 * tau * share).sin()
    "{x.round_to(1)} {(cylinder_y + (collector_y - cylinder_y) * share).round_to(1)}"
  })

  "M" + points.join("L")
}
