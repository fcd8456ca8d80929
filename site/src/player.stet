// What's being heard, and the recording of the engine that's in the workshop.
import worker
import widgets/toasts
import ./engine { Engine }
import ./recording { Recording, record }
import ./speaker
import ./trip { Setback, Trip, end_time }
import ./workshop

pub type Mode = silent | driving

pub var mode = Mode.silent
pub var setback: Setback = 10

// How many seconds of the trip have gone by.
pub var time = 0.0
var seek_count = 0

// This is none while it's being made, so it's never a recording of an earlier engine.
pub var recording: Recording? = none

// A new name doesn't change the sound.
live unnamed = Engine { ..workshop.engine, name: "" }
pub live trip = Trip(@unnamed, @setback)
pub live car = @trip.car(@time)

// Starts a mode, or falls silent if it's already on.
pub fn toggle(wanted: Mode) {
  if @mode == wanted {
    @mode = :silent
    return
  }

  if not speaker.wake() { toasts.show("This browser can't play sound.", kind: :error) }
  @mode = wanted
}

pub fn seek(seconds: F64) {
  @time = seconds
  @seek_count += 1
}

pub fn stand_back(meters: Setback) { @setback = meters }

task keep_recording {
  restart on @unnamed, @setback

  @recording = none

  // A slider that's being dragged shouldn't start a recording at every notch.
  await sleep(120ms)
  (engine, meters) = (@unnamed, @setback)
  @recording = await worker.run(() => record(engine, meters)) else record(engine, meters)
}

// A change to the engine holds the car until there's a new recording, and then it carries on.
task drive {
  run while @mode == :driving and @recording is not none
  restart on @seek_count

  from = if @time < end_time { @time } else { 0.0 }
  speaker.play(@recording else return, from)
  on_exit(speaker.hush)
  started = await Window.next_frame()
  @time = from
  while @time < end_time {
    elapsed = (await Window.next_frame() - started) / 1000.0
    @time = from + max(elapsed - speaker.latency(), 0.0)
  }

  @time = 0.0
  @mode = :silent
}

task fall_silent_when_hidden {
  loop {
    await Window.wait_for(["visibilitychange"])
    if not Window.is_visible() { @mode = :silent }
  }
}
