// The gears, and a chart of the engine's speed on the way up through them.
import ../gearbox {
  Gearbox, highest_ratio, highest_rpm, lowest_ratio, lowest_shift_rpm, most_gears,
}
import ../planner
import ../plot
import ../words
import ../workshop
import ./fields { Counter, Slider }

const chart_width = 320.0
const chart_height = 230.0

// The least distance between two gears' numbers.
const label_room = 14

pub view Gears() {
  live gearbox = workshop.engine.gearbox
  live gears_used = planner.trip.gears_used()

  <div class="editor">
    <div>
      <Chart gearbox={@gearbox} gears_used={@gears_used}/>
      <p class="hint">
        "Flat out, the driver shifts up on reaching the dashed line, and holds it there once the "
        "gears run out."
      </p>
    </div>
    <div class="gears">
      <Counter
        noun="gear"
        count={@gearbox.ratios.size}
        most={most_gears}
        on.add={workshop.change(it => it.gearbox.add_gear())}
        on.remove={workshop.change(it => it.gearbox.remove_gear())}
      />
      <Slider
        label="Shift at"
        amount={@gearbox.shift_rpm}
        shown="{@gearbox.shift_rpm.with_commas()} rpm"
        low={lowest_shift_rpm}
        high={highest_rpm}
        step={100}
        on.slide={workshop.adjust("shift", it => it.gearbox.shift_rpm = value)}
      />
      <h3>"Ratio, and top speed"</h3>
      for gear, ratio in @gearbox.ratios key gear {
        top_speed = words.kilometers_per_hour(@gearbox.top_speed(gear))
        <Slider
          label="Gear {gear + 1}"
          amount={ratio}
          shown="{(F64(ratio) / 10.0).to_fixed(1)} · {top_speed}"
          low={lowest_ratio}
          high={highest_ratio}
          on.slide={workshop.adjust("gear {gear}", it => it.gearbox.set_ratio(gear, value))}
        />
      }
      <p class="hint">"A ratio is the engine's turns for each turn of the wheels."</p>
      if planner.plan.run == :flat_out and @gears_used.size < @gearbox.ratios.size {
        <p class="hint unreached">
          "The run ends before the driver gets to gear {@gears_used.size + 1}."
        </p>
      }
    </div>
  </div>
}

view Chart(gearbox: Gearbox, gears_used: List<Size>) {
  live fastest = gearbox.top_speed(gearbox.top_gear())
  live peaks = List.filled_by(gearbox.ratios.size, gear => {
    (chart_width * gearbox.top_speed(gear) / @fastest).round().to_int_clamped()
  })

  live labels = plot.spread(@peaks, label_room, chart_width.to_int_clamped())

  <svg
    class="drawing chart"
    viewBox="-8 -44 340 300"
    role="img"
    aria-label="Engine speed against road speed, in each gear"
  >
    <path class="axis" d="M0 -20V{chart_height}H{chart_width}"/>
    <path class="limit" d="M0 0H{chart_width}"/>
    <text y="-32">"engine speed, to {gearbox.shift_rpm.with_commas()} rpm"</text>
    <text x={chart_width} y={chart_height + 18.0} text-anchor="end">
      "road speed, to {words.kilometers_per_hour(@fastest)}"
    </text>
    for gear in 0..gearbox.ratios.size {
      // Each gear takes over at the speed where the one before it ran out.
      from = if gear == 0 { 0.0 } else { gearbox.top_speed(gear - 1) }
      to = gearbox.top_speed(gear)
      (left, right) = (if gear == 0 { 0 } else { @peaks[gear - 1] }, @peaks[gear])
      climb = "M{left} {(chart_height * (1.0 - from / to)).round()}L{right} 0"
      <g class="gear" class.unused={not gears_used.has(gear)}>
        <path class="area" d="{climb}V{chart_height}H{left}Z"/>
        <path class="climb" d={climb}/>
        <path class="leader" d="M{right} -2L{@labels[gear]} -10"/>
        <text x={@labels[gear]} y="-13" text-anchor="middle">"{gear + 1}"</text>
      </g>
    }
  </svg>
}
