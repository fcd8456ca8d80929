// The page's one way to make a sound. It plays a single source at a time, so two can't add up to
// more than the ceiling.
import browser
import sound
import worker { Kept }
import ./bench { Bench }
import ./crank { sample_rate }
import ./level { for_speaker }
import ./recording { Recording }

// Starting and stopping over a few milliseconds avoids a click.
const fade_seconds = 0.015

var audio: AudioContext? = none
var cued: AudioBuffer? = none
var fader: GainNode? = none

// A browser allows sound only after a click or a key press, so call this in a handler. It returns
// false if the browser has no sound.
pub fn wake() -> Bool {
  if @audio is none and window.supports("AudioContext") {
    @audio = AudioContext(sample_rate: sample_rate)
  }

  resume(@audio else return false)
  true
}

action resume(context: AudioContext) {
  restart if running

  await context.resume()
}

// The sound's own clock, in seconds. It's a port because a page test can't hurry the real one.
pub port AudioClock {
  // This stands still while the speakers are waking, or have stalled.
  now() -> F64

  // The time between a sound's being played and its being heard, which Bluetooth makes long.
  latency() -> F64
}

pub data BrowserAudioClock {}

pub BrowserAudioClock is AudioClock {
  fn now(self) -> F64 { current_time() }
  fn latency(self) -> F64 { output_latency() }
}

fn current_time() -> F64 { @audio?.current_time else 0.0 }

fn output_latency() -> F64 {
  if @audio is some(context) and context.supports("outputLatency") {
    context.output_latency
  } else {
    0.0
  }
}

// Makes a recording ready for `play_from`.
pub fn cue(recording: Recording) {
  // The browser plays channel 0 on the left, and channel 1 on the right.
  claim before fill_channel(_, channel, samples) {
    levels = if channel == 0 { recording.left } else { recording.right }
    samples.size == levels.size and every at, level in levels { samples[at] == for_speaker(level) }
  }

  context = @audio else return
  buffer = context.create_buffer(2, recording.left.size, sample_rate)
  fill_channel(buffer, 0, recording.left.map(for_speaker))
  fill_channel(buffer, 1, recording.right.map(for_speaker))
  @cued = buffer
}

// Claims name this, since they can't name the browser's own method.
fn fill_channel(buffer: AudioBuffer, channel: Int, samples: List<F32>) {
  buffer.copy_to_channel(samples, channel)
}

pub fn play_from(seconds: F64) {
  context = @audio else return
  source = AudioBufferSourceNode(context, buffer: @cued)
  plug_in(context, source)
  source.start(0, seconds)
}

// Plays a bench for as long as the caller keeps the result, through which it can be changed.
pub fn play_bench(bench: Bench) -> Kept<Bench>? {
  context = try @audio
  (node, kept) = try await sound.keep(context, () => copy bench, Bench.fill)
  plug_in(context, node)
  kept
}

pub fn hush() {
  (some(context), some(playing)) = (@audio, @fader) else return
  playing.gain.set_target_at_time(0, context.current_time, fade_seconds)
}

fn plug_in(context: AudioContext, source: AudioNode) {
  if @fader is some(previous) { previous.disconnect() }
  next = GainNode(context, gain: 0)
  next.gain.set_target_at_time(1, context.current_time, fade_seconds)
  source.connect(next)
  next.connect(context.destination)
  @fader = next
}
