// The whole recording at a glance. Someone can move about in it, and save it.
import icons { Icon }
import ../player
import ../plot
import ../recording { Recording, outline }
import ../trip { Heard, Trip, end_time, passing_time, semitones }
import ../wav
import ../words
import ../workshop

// The drawing has 100 units for each second.
const width = 100.0 * end_time
const height = 100.0
const points = 326

pub view Tape() {
  live heard = List.filled_by(points, at => player.trip.heard(time_of(at)))
  live gears = player.trip.gears_used()

  <section class="panel" aria-label="The recording">
    <header>
      <h2>"The recording"</h2>
      <p class="summary">{summary(player.trip, @heard)}</p>
      <button on.click={save()}><Icon name={icons.download}/>"Save recording"</button>
    </header>
    <div class="tape">
      <svg
        class="drawing"
        viewBox="0 0 {width} {height}"
        preserveAspectRatio="none"
        role="img"
        aria-label="The recording's loudness and pitch"
      >
        if player.recording is some(recording) { <Loudness recording={recording}/> }
        <Pitch trip={player.trip} heard={@heard}/>
      </svg>
      for at, time in player.trip.shift_times() key at {
        <span class="mark shift" style.left="{percent(time)}%">"{@gears[at + 1] + 1}"</span>
      }
      <span class="mark passing" style.left="{percent(passing_time)}%">"passes you"</span>
      <Playhead/>
    </div>
    <p class="key">
      <span class="as-heard">"━ the pitch you hear"</span>
      <span>"┅ the pitch the driver hears"</span>
      <span>"Numbers are gear changes. Drag along the tape to move through it."</span>
    </p>
  </section>
}

fn time_of(point: Int) -> F64 { end_time * F64(point) / F64(points - 1) }

fn percent(time: F64) -> F64 { (100.0 * time / end_time).round_to(1) }

fn summary(trip: Trip, heard: [Heard]) -> Text {
  car = trip.car(passing_time)

  // A change down can begin at that very instant, but the car has come by in the gear before it.
  gear = max(car.gear, trip.car(0.0).gear)
  shifts = heard.map(moment => moment.semitones())
  (sharp, flat) = (shifts.max() else 0.0, (shifts.min() else 0.0).abs())
  "It passes at {words.kilometers_per_hour(car.speed)} in gear {gear + 1}, "
    + "up to {sharp.to_fixed(1)} semitones sharp as it comes and {flat.to_fixed(1)} flat as it goes. "
    + "From 7 s to 9 s, revs included, the pitch {fall_or_rise(trip)} semitones."
}

fn fall_or_rise(trip: Trip) -> Text {
  change = semitones(trip.heard(9.0).pitch() / trip.heard(7.0).pitch())
  size = change.abs().to_fixed(1)
  if size == "0.0" {
    "changes by 0.0"
  } else if change < 0.0 {
    "falls {size}"
  } else {
    "rises {size}"
  }
}

// The left ear is above the middle, and the right ear below.
view Loudness(recording: Recording) {
  <path class="loudness" d={ear_shape(outline(recording.left, points), -1.0)}/>
  <path class="loudness" d={ear_shape(outline(recording.right, points), 1.0)}/>
}

fn ear_shape(shares: [F64], direction: F64) -> Text {
  middle = height / 2.0
  plot.line(shares.map(share => middle + direction * share * middle), 0.0, width) + "V{middle}H0Z"
}

// Pitch is drawn as the engine speed that it sounds like.
view Pitch(trip: Trip, heard: List<Heard>) {
  live in_car = List.filled_by(points, at => F64(trip.car(time_of(at)).rpm))
  live at_ear = heard.map(moment => F64(moment.car.rpm) * moment.pitch_ratio)
  live scale = 0.8 * height / max(plot.peak(@in_car), plot.peak(@at_ear))

  <path class="pitch in-car" d={plot.line(@in_car.map(rpm => height - rpm * @scale), 0.0, width)}/>
  <path class="pitch at-ear" d={plot.line(@at_ear.map(rpm => height - rpm * @scale), 0.0, width)}/>
}

// An unseen slider lies over the tape, so the pointer, a finger and the arrow keys all work.
view Playhead() {
  live tenths = (player.time * 10.0).round().to_int_clamped()

  <input
    type="range"
    aria-label="Time"
    aria-valuetext="{player.time.to_fixed(1)} seconds"
    min="0"
    max={end_time * 10.0}
    value={@tenths}
    on.input={player.seek(F64(value) / 10.0)}
  />
  <span class="playhead" style.left="{percent(player.time)}%"></span>
}

// Just after a change, this makes its own recording. The player's would be dropped at the next.
action save() {
  overlap if running

  stem = words.file_stem(workshop.engine.name)
  name = if player.plan.run == :flat_out {
    "{stem}.wav"
  } else {
    "{stem}-{words.file_stem(player.plan.run.label)}-{words.speed(player.trip.car(0.0).speed)}.wav"
  }

  recording = player.recording else await player.make_recording()
  Files.download(Files.from_bytes(name, "audio/wav", wav.encode(recording)))
}
