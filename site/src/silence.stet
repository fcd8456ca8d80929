// Watches for a sound that has been asked for and isn't coming, and says why.
import ./drive
import ./live_engine
import ./player
import ./recorder
import ./speaker { AudioClock }

// What the sound depends on at one moment.
table Need        | is_loading: Bool | has_sound_to_play: Bool {
  recorder_script | true             | false
  recording       | false            | false
  bench_script    | true             | true
  speakers        | false            | true
}

live need: Need = if live_engine.is_on {
  if live_engine.is_loaded { :speakers } else { :bench_script }
} else if drive.is_playing or recorder.latest is not none {
  :speakers
} else if recorder.is_loading {
  :recorder_script
} else {
  :recording
}

table Cause | notice: Str {
  loading   | "The sound is waiting for part of the page to load."
  audio     | "The sound is waiting for the browser or the speakers."
}

// How long the sound has been held up, and by what.
data Delay { length: Duration = 0s, cause: Cause = :audio }

var delay = Delay {}
pub live notice: Str? = if @delay.length >= 3s { @delay.cause.notice } else { none }

task watch {
  run while player.mode != :silent

  on_exit(() => @delay = Delay {})
  loop {
    (started, clock, needed) = (Clock.monotonic(), AudioClock.now(), @need)
    await sleep(100ms)
    longer = @delay.length + (Clock.monotonic() - started)
    @delay = if needed.is_loading and @need.is_loading {
      Delay { length: longer, cause: :loading }
    } else if AudioClock.now() != clock {
      Delay {}
    } else if needed.has_sound_to_play and @need.has_sound_to_play {
      Delay { length: longer, cause: :audio }
    } else {
      // Making a recording doesn't count, and doesn't take the notice away either.
      Delay { length: @delay.length, cause: :audio }
    }
  }
}
