// The drawing of the firing rhythm. It's saved just as it's shown, so it has no style sheet.
import ../engine { Beat, Engine, Side, cycle_degrees }
import ../plot
import ../samples { peak }
import ../traces { Traces, traced_rpm }
import ../words

const paper: Literal = "#f6ecd9"
const ink: Literal = "#241a30"
const faint_ink: Literal = "#6e6270"

// One cycle runs between these.
const left = 68.0
const right = 452.0

// Two counts of cylinders need this many degrees between them.
const count_room = 36

const title_width = 432
const pulses_top = 226.0
const pulses_height = 216.0

table color_of(side: Side) -> Literal {
  :left  => "#0f7f78"
  :right => "#cf4a1c"
}

pub view Poster(engine: Engine) {
  live traces = Traces(engine)
  live title = words.title(engine.name)
  live order = engine.beats().map(beat => beat.label()).join("-")

  <svg
    id="poster"
    class="drawing"
    viewBox="0 0 480 560"
    role="img"
    aria-label="The firing rhythm of {@title}"
    font-family="Helvetica, Arial, sans-serif"
    font-size="11"
    fill={faint_ink}
  >
    <rect width="480" height="560" rx="8" fill={paper}/>
    <text
      x="26"
      y="46"
      font-family="Georgia, serif"
      font-size={title_size(@title)}
      font-style="italic"
      font-weight="bold"
      fill={ink}
    >
      {@title}
    </text>
    <text class="layout" x="26" y="67" font-size="12">
      "{engine.cylinders.size.with_noun("cylinder", "cylinders")} · firing order {@order}"
    </text>
    <Grid/>
    <Caption y={96.0}>"THE BEAT, WITH THE GAPS IN DEGREES"</Caption>
    <Lane engine={engine} label="All" beats={engine.beats()} y={117.0}/>
    for side in Side.all {
      <Lane
        engine={engine}
        label={side.label}
        beats={engine.beats(side: side)}
        y={152.0 + 35.0 * F64(Int(side))}
      />
    }
    <Caption y={pulses_top - 10.0}>"EACH FIRING, AND ITS PULSE AT THE END OF THE HEADER"</Caption>
    <Pulses engine={engine} traces={@traces}/>
    <Caption y={468.0}>"THE VOICE, OVER ONE CYCLE AT {traced_rpm.with_commas()} RPM"</Caption>
    <path
      class="voice"
      d={wave(@traces.voice, 501.0, 25.0)}
      fill="none"
      stroke={ink}
      stroke-width="1.5"
      stroke-linejoin="round"
    />
  </svg>
}

// The file may be opened with other fonts, so this goes by the most that a character might need, in
// tenths of the font's size.
fn title_size(title: Str) -> Int {
  tenths = title.char_list().sum(letter => {
    if letter > '~' or letter is 'M' | 'W' | 'm' | '@' { 13 } else { 9 }
  })

  min(28, 10 * title_width / tenths)
}

fn x_of(degrees: Int) -> F64 {
  (left + (right - left) * F64(degrees) / F64(cycle_degrees)).round_to(1)
}

fn wave(values: [F64], baseline: F64, height: F64) -> Text {
  scale = height / peak(values)
  plot.line(values.map(value => baseline - value * scale), left, right)
}

view Grid() {
  for degrees in 0..=cycle_degrees by 90 {
    <path d="M{x_of(degrees)} 106v86m0 32v228m0 24v54" stroke="#e2d4bb"/>
    <text x={x_of(degrees)} y="543" text-anchor="middle">"{degrees}°"</text>
  }
}

view Caption(y: F64, children: view()) {
  <text x="26" y={y} font-size="10" letter-spacing="0.8" fill={ink}>children()</text>
}

view Lane(engine: Engine, label: Str, beats: List<Beat>, y: F64) {
  live shared = beats.filter(beat => beat.is_shared()).map(beat => Int(beat.angle))
  live count_places = plot.spread(@shared, count_room, cycle_degrees)

  <g class="beats">
    <text x="26" y={y + 4.0}>{label}</text>
    <path d="M{left} {y}H{right}" stroke={faint_ink} stroke-width="0.7"/>
    for beat in beats key beat.cylinders[0] {
      <g>
        <circle cx={x_of(beat.angle)} cy={y} r="6" fill={beat_color(engine, beat)} stroke={paper}/>
        if @shared.find(beat.angle) is some(at) {
          <Count beat={beat} x={x_of(@count_places[at])} y={y}/>
        }
      </g>

      // A narrower gap has no room for its figure.
      if beat.gap >= 30 {
        middle = beat.angle + beat.gap / 2
        <text
          x={x_of(if middle > cycle_degrees { middle - cycle_degrees } else { middle })}
          y={y - 6.0}
          text-anchor="middle"
          font-size="10"
        >
          "{beat.gap}"
        </text>
      }
    }
  </g>
}

// A beat that both sides share is in ink.
fn beat_color(engine: Engine, beat: Beat) -> Literal {
  side = engine.cylinders[beat.cylinders[0]].side
  if beat.cylinders.all(at => engine.cylinders[at].side == side) { color_of(side) } else { ink }
}

// It hangs from its dot by a line, since a neighbor may have pushed it aside.
view Count(beat: Beat, x: F64, y: F64) {
  <path d="M{x_of(beat.angle)} {y + 5.0}L{x} {y + 8.5}" stroke={ink} stroke-width="0.7"/>
  <text class="count" x={x} y={y + 17.0} text-anchor="middle" font-weight="bold" fill={ink}>
    "×{beat.cylinders.size}"
  </text>
}

// A row for each cylinder, in firing order. Each may rise into the row above, as hills do.
view Pulses(engine: Engine, traces: Traces) {
  live row_height = pulses_height / (F64(engine.cylinders.size) + 0.8)

  for row, at in engine.firing_order() key at {
    cylinder = engine.cylinders[at]
    color = color_of(cylinder.side)
    y = (pulses_top + @row_height * (F64(row) + 1.4)).round()
    shape = wave(traces.headers[at], y, 1.35 * @row_height)
    <g class="pulse-row">
      <text x="26" y={y + 4.0} font-weight="bold" fill={color}>"{at + 1}"</text>
      <path d="{shape}V{y}H{left}Z" fill={color} opacity="0.25"/>
      <path
        class="trace"
        d={shape}
        fill="none"
        stroke={color}
        stroke-width="1.2"
        stroke-linejoin="round"
      />
      <circle cx={x_of(cylinder.angle)} cy={y} r="3.5" fill={color}/>
    </g>
  }
}
