// The whole recording at a glance. Someone can move about in it, and save it.
import icons { Icon }
import ../drive
import ../planner
import ../plot
import ../recorder
import ../recording { Recording, outline }
import ../trip { Heard, Trip, end_time, passing_time, semitones }
import ../wav
import ../words
import ../workshop
import ./fields { Track }

// The drawing has 100 units for each second.
const width = 100.0 * end_time
const height = 100.0
const points = 326

// The pitch lines leave this much room above and below, for the marks' words.
const margin = 16.0

// In semitones.
const scale_steps = [0.1, 0.2, 0.5, 1.0, 2.0, 3.0, 6.0, 12.0]

pub view Tape() {
  live heard = List.filled_by(points, at => planner.trip.heard(time_of(at)))
  live pitches = Pitches(planner.trip, @heard)
  live shift_times = planner.trip.shift_times()

  <section class="panel" aria-label="The recording">
    <header>
      <h2>"The recording"</h2>
      <p class="summary">{summary(planner.trip, @heard)}</p>
      <button on.click={save()}><Icon name={icons.download}/>"Save recording"</button>
    </header>
    <div class="scaled">
      <Scale pitches={@pitches}/>
      <div class="tape">
        <svg
          class="drawing"
          viewBox="0 0 {width} {height}"
          preserveAspectRatio="none"
          role="img"
          aria-label="The recording's loudness and pitch"
        >
          if recorder.latest is some(recording) { <Loudness recording={recording}/> }
          <Pitch pitches={@pitches}/>
        </svg>
        for at, time in @shift_times key at {
          <span class="mark change" style.left="{percent(time)}%"></span>
        }
        <div class="numbers">
          <GearNumbers
            times={@shift_times}
            gears={planner.trip.gears_used()}
            count={@shift_times.size}
          />
        </div>
        <span class="mark passing" style.left="{percent(passing_time)}%">"passes you"</span>
        <Playhead/>
      </div>
    </div>
    <p class="key">
      <span class="as-heard">"━ the pitch you hear"</span>
      <span>"┅ the pitch the driver hears, which is 0 as it passes"</span>
      <span>
        "Numbers on the tape are the gears entered. Drag along the tape to move through it."
      </span>
    </p>
  </section>
}

fn time_of(point: Int) -> F64 { end_time * F64(point) / F64(points - 1) }

fn percent(time: F64) -> F64 { (100.0 * time / end_time).round_to(1) }

fn summary(trip: Trip, heard: [Heard]) -> Text {
  car = trip.car(passing_time)

  // A change down can begin at that very instant, but the car has come by in the gear before it.
  gear = max(car.gear, trip.car(0.0).gear)
  shifts = heard.map(moment => moment.semitones())
  (sharp, flat) = (shifts.max() else 0.0, (shifts.min() else 0.0).abs())
  "It passes at {words.kilometers_per_hour(car.speed)} in gear {gear + 1}, "
    + "up to {sharp.to_fixed(1)} semitones sharp as it comes and {flat.to_fixed(1)} flat as it goes. "
    + "From 7 s to 9 s, revs included, the pitch {fall_or_rise(trip)} semitones."
}

fn fall_or_rise(trip: Trip) -> Text {
  change = semitones(trip.heard(9.0).pitch() / trip.heard(7.0).pitch())
  size = change.abs().to_fixed(1)
  if size == "0.0" {
    "changes by 0.0"
  } else if change < 0.0 {
    "falls {size}"
  } else {
    "rises {size}"
  }
}

// The numbers of the first `count` changes. Only the browser knows how wide the tape is, so its
// layout keeps them apart: each follows a box that reaches to its mark, and holds those before it.
// The box grows if they need more room, and stops short if the later ones do.
view GearNumbers(times: List<F64>, gears: List<Size>, count: Int) {
  if count > 0 {
    <span
      class="earlier"
      style.--mark="{percent(times[count - 1])}cqw"
      style.--numbers-left="{times.size - count + 1}"
    >
      <GearNumbers times={times} gears={gears} count={count - 1}/>
    </span>
    <span class="shift">"{gears[count] + 1}"</span>
  }
}

// The left ear is above the middle, and the right ear below.
view Loudness(recording: Recording) {
  <path class="loudness" d={ear_shape(outline(recording.left, points), -1.0)}/>
  <path class="loudness" d={ear_shape(outline(recording.right, points), 1.0)}/>
}

fn ear_shape(shares: [F64], direction: F64) -> Text {
  middle = height / 2.0
  plot.line(shares.map(share => middle + direction * share * middle), 0.0, width) + "V{middle}H0Z"
}

// The two pitch lines, in semitones from the pitch that the driver hears as the car passes.
// Together they go from `low` to `high`.
data Pitches { in_car: List<F64>, at_ear: List<F64>, low: F64, high: F64 }

fn Pitches.new(trip: Trip, heard: [Heard]) -> Pitches {
  passing = F64(trip.car(passing_time).rpm)
  in_car = List.filled_by(points, at => semitones(F64(trip.car(time_of(at)).rpm) / passing))
  at_ear = heard.map(moment => semitones(moment.pitch() / passing))

  // Even the slowest run has room for the scale's smallest step.
  all = in_car + at_ear + [-scale_steps[0], scale_steps[0]]
  Pitches { in_car, at_ear, low: all.min() else 0.0, high: all.max() else 0.0 }
}

fn Pitches.y(self, pitch: F64) -> F64 {
  (margin + (height - 2.0 * margin) * (@high - pitch) / (@high - @low)).round_to(1)
}

fn Pitches.path(self, line: [F64]) -> Text { plot.line(line.map(pitch => @y(pitch)), 0.0, width) }

// The round numbers of semitones that the scale shows.
fn Pitches.ticks(self) -> List<F64> {
  step = scale_steps.first_where(size => @high - @low <= 5.0 * size) else 12.0
  (first, last) = ((@low / step).ceil().to_int_clamped(), (@high / step).floor().to_int_clamped())
  List.filled_by(last - first + 1, at => F64(last - at) * step)
}

view Pitch(pitches: Pitches) {
  for at, tick in pitches.ticks() key at { <path class="rule" d="M0 {pitches.y(tick)}H{width}"/> }
  <path class="pitch in-car" d={pitches.path(pitches.in_car)}/>
  <path class="pitch at-ear" d={pitches.path(pitches.at_ear)}/>
}

// This is outside the drawing, which would stretch its numbers.
view Scale(pitches: Pitches) {
  <div class="scale" aria-hidden="true">
    <small>"semitones"</small>
    for at, tick in pitches.ticks() key at {
      <span style.top="{pitches.y(tick)}%">{words.signed(tick).trim_suffix(".0")}</span>
    }
  </div>
}

// An unseen slider lies over the tape, so the pointer, a finger and the arrow keys all work.
view Playhead() {
  live tenths = (drive.time * 10.0).round().to_int_clamped()

  <Track
    class="unseen"
    aria-label="Time"
    aria-valuetext="{drive.time.to_fixed(1)} seconds"
    min="0"
    max={end_time * 10.0}
    amount={@tenths}
    on.slide={drive.seek(F64(value) / 10.0)}
  />
  <span class="playhead" style.left="{percent(drive.time)}%"></span>
}

// Just after a change, this makes its own recording. The recorder's would be dropped at the next.
action save() {
  overlap if running

  stem = words.file_stem(workshop.engine.name)
  name = if planner.plan.run == :flat_out {
    "{stem}.wav"
  } else {
    "{stem}-{words.file_stem(planner.plan.run.label)}-{words.speed(planner.trip.car(0.0).speed)}.wav"
  }

  recording = recorder.latest else await recorder.make()
  Files.download(Files.from_bytes(name, "audio/wav", wav.encode(recording)))
}
