// A drive past, in any run: it plays the recording, and moves the car along the tape with it.
import ./pacing
import ./player
import ./recorder
import ./speaker { AudioClock }
import ./trip { end_time }

pub live is_on = player.mode == :driving

// How many seconds of the trip have gone by.
pub var time = 0.0

// When the drive's sound was set going, by the audio clock. It's none if that isn't playing.
var playing_since: F64? = none
pub live is_playing = @playing_since is not none

pub fn toggle() {
  if not player.toggle(:driving) { return }
  recorder.retry_if_loading()
  if @time >= end_time { rewind() }
}

pub fn rewind() { @time = 0.0 }

pub fn seek(seconds: F64) {
  if player.mode == :revving { player.stop() }
  @time = seconds
  play.restart()
}

// The car waits for the latest recording, and for the last sound to die away, before it sets off or
// goes on from another place on the tape. After that, no change stops it.
task play {
  run while @is_on

  // This takes a moment, which may as well be spent during the fade.
  if recorder.latest is some(recording) { speaker.cue(recording) }
  await until (recorder.latest is not none and speaker.is_free) or @time >= end_time
  if @time < end_time and recorder.latest is some(recording) {
    speaker.cue(recording)
    await play_to_the_end()
  }

  rewind()
  player.stop()
}

// If the speakers have yet to wake, there's nothing to blend from, so a change starts afresh.
task start_afresh {
  run while recorder.latest is none

  if @playing_since is some(since) and since == AudioClock.now() { play.restart() }
}

// The picture keeps time with what's reaching the ear.
fn play_to_the_end() {
  on_exit(() => {
    speaker.hush()
    @playing_since = none
  })

  from = @time
  speaker.play_from(from)
  started = AudioClock.now()
  @playing_since = started
  var last_frame = await Window.next_frame()
  while @time < end_time {
    now = await Window.next_frame()
    heard = from + (AudioClock.now() - started) - speaker.start_delay - AudioClock.latency()

    // The picture may run a little ahead of the sound, but it mustn't set off without it.
    if heard > from {
      @time = pacing.next_time(@time, (now - last_frame) / 1000.0, heard)
    }

    last_frame = now
  }
}
