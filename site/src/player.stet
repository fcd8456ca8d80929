// What's being heard.
import widgets/toasts
import ./bench { Bench, spin }
import ./car { Car, idle_rpm }
import ./engine { Percent }
import ./pacing
import ./planner
import ./recorder
import ./speaker { AudioClock }
import ./trip { end_time }
import ./workshop

pub type Mode = silent | driving | revving

pub var mode = Mode.silent

// How many seconds of the trip have gone by.
pub var time = 0.0

// When the drive's sound was set going, by the audio clock. It's none if that isn't playing.
var playing_since: F64? = none
pub live is_playing = @playing_since is not none

pub var pedal: Percent = 15
pub var seconds_revved = 0.0
var standing_car = Car { rpm: 1 }

// What the pictures and the readings show. A live engine's car stands still, whatever the run.
pub live shown_trip = if @mode == :revving { planner.trip.standing() } else { planner.trip }
pub live car = if @mode == :revving { @standing_car } else { planner.trip.car(@time) }

// Starts a mode, or falls silent if it's already on.
pub fn toggle(wanted: Mode) {
  if @mode == wanted {
    @mode = :silent
    return
  }

  if not speaker.wake() {
    return toasts.show("This browser can't play sound.", kind: :error)
  }

  @mode = wanted
  if wanted == :driving { recorder.retry_if_loading() }
  if @time >= end_time { @time = 0.0 }
  if wanted == :revving {
    @time = 0.0
    @standing_car = Car { rpm: idle_rpm(workshop.unnamed.gearbox.shift_rpm) }
  }
}

pub fn seek(seconds: F64) {
  if @mode == :revving { @mode = :silent }
  @time = seconds
  drive.restart()
}

pub fn press_pedal(percent: Percent) { @pedal = percent }

// While this runs, the pedal is on the floor.
pub action blip() {
  restart if running

  await sleep(300ms)
}

// The car waits for the latest recording, and for the last sound to die away, before it sets off or
// goes on from another place on the tape. After that, no change stops it.
task drive {
  run while @mode == :driving

  // This takes a moment, which may as well be spent during the fade.
  if recorder.latest is some(recording) { speaker.cue(recording) }
  await until (recorder.latest is not none and speaker.is_free) or @time >= end_time
  if @time < end_time and recorder.latest is some(recording) {
    speaker.cue(recording)
    await play_to_the_end()
  }

  @time = 0.0
  @mode = :silent
}

// If the speakers have yet to wake, there's nothing to blend from, so a change starts afresh.
task start_afresh {
  run while recorder.latest is none

  if @playing_since is some(since) and since == AudioClock.now() { drive.restart() }
}

// The picture keeps time with what's reaching the ear.
fn play_to_the_end() {
  on_exit(() => {
    speaker.hush()
    @playing_since = none
  })

  from = @time
  speaker.play_from(from)
  started = AudioClock.now()
  @playing_since = started
  var last_frame = await Window.next_frame()
  while @time < end_time {
    now = await Window.next_frame()
    heard = from + (AudioClock.now() - started) - speaker.start_delay - AudioClock.latency()

    // The picture may run a little ahead of the sound, but it mustn't set off without it.
    if heard > from {
      @time = pacing.next_time(@time, (now - last_frame) / 1000.0, heard)
    }

    last_frame = now
  }
}

task spin_flywheel {
  run while @mode == :revving

  var last_frame = await Window.next_frame()
  loop {
    now = await Window.next_frame()
    seconds = (now - last_frame) / 1000.0
    last_frame = now
    pressed: Percent = if blip.running { 100 } else { @pedal }
    @standing_car = spin(@standing_car, pressed, workshop.unnamed.gearbox.shift_rpm, seconds)
    @seconds_revved += seconds
  }
}

task sound_the_bench {
  run while @mode == :revving

  await until speaker.is_bench_ready and speaker.is_free
  on_exit(() => fade_the_bench())
  speaker.play_bench()
  await until @mode != :revving
}

action fade_the_bench() {
  restart if running

  speaker.hush()
  await until speaker.is_free
}

// A bench stops dead when the task that keeps it ends, so this lasts until it has died away. Tasks
// are stopped in order, so the fade has begun by the time that this one is checked.
task keep_the_bench {
  run while @mode == :revving or fade_the_bench.running

  on_exit(speaker.forget_bench)
  await speaker.replace_context_if_in_doubt()
  var running = await speaker.cue_bench(Bench(workshop.unnamed, @standing_car)) else {
    toasts.show(why_not_live(), kind: :error)
    @mode = :silent
    return
  }

  loop {
    (engine, standing) = (workshop.unnamed, @standing_car)
    await running.run((edit bench) => bench.follow(engine, standing))
    await until workshop.unnamed != engine or @standing_car != standing
  }
}

fn why_not_live() -> Str {
  if speaker.lacks_https() {
    "The engine can't run live here. That needs a page served by https."
  } else {
    "The live engine couldn't be loaded. Check your connection, and try again."
  }
}

task fall_silent_when_hidden {
  loop {
    await Window.wait_for(["visibilitychange"])
    if not Window.is_visible() { @mode = :silent }
  }
}
