// The page's one way to make a sound. It plays a single source at a time, so two can't add up to
// more than the ceiling.
import browser
import sound
import worker { Kept }
import ./bench { Bench }
import ./blend { blend }
import ./crank { sample_rate }
import ./level { for_speaker }
import ./recording { Recording }

// Starting and stopping over a few milliseconds avoids a click.
const fade_seconds = 0.015

// A source that's told to start at once doesn't say when it did, and a blend has to know that to
// the sample. So each is started this many seconds ahead.
pub const start_delay = 0.02

// A recording, and the browser's copy of it.
data Track { recording: Recording, buffer: AudioBuffer }

// A source that plays a recording from the sample `from`. The recording's first sample falls at
// `origin` on the audio clock, which is in samples too.
data Playing { recording: Recording, source: AudioBufferSourceNode, from: Int, origin: Int }

var audio: AudioContext? = none
var cued: Track? = none
var playing: Playing? = none
var fader: GainNode? = none

// A browser allows sound only after a click or a key press, so call this in a handler. It returns
// false if the browser has no sound.
pub fn wake() -> Bool {
  if @audio is none and window.supports("AudioContext") {
    @audio = AudioContext(sample_rate: sample_rate)
  }

  resume(@audio else return false)
  true
}

action resume(context: AudioContext) {
  restart if running

  await context.resume()
}

// The sound's own clock, in seconds. It's a port because a page test can't hurry the real one.
pub port AudioClock {
  // This stands still while the speakers are waking, or have stalled.
  now() -> F64

  // The time between a sound's being played and its being heard, which Bluetooth makes long.
  latency() -> F64
}

pub data BrowserAudioClock {}

pub BrowserAudioClock is AudioClock {
  fn now(self) -> F64 { current_time() }
  fn latency(self) -> F64 { output_latency() }
}

fn current_time() -> F64 { @audio?.current_time else 0.0 }

fn output_latency() -> F64 {
  if @audio is some(context) and context.supports("outputLatency") {
    context.output_latency
  } else {
    0.0
  }
}

// Makes a recording ready for `play_from`.
pub fn cue(recording: Recording) {
  claim before to_buffer(_, copied) { copied == recording }

  if @cued is some(track) and track.recording == recording { return }
  @cued = Track { recording, buffer: to_buffer(@audio else return, recording) }
}

fn to_buffer(context: AudioContext, recording: Recording) -> AudioBuffer {
  // The browser plays channel 0 on the left, and channel 1 on the right.
  claim before fill_channel(_, channel, samples) {
    levels = if channel == 0 { recording.left } else { recording.right }
    samples.size == levels.size and every at, level in levels { samples[at] == for_speaker(level) }
  }

  buffer = context.create_buffer(2, recording.left.size, sample_rate)
  fill_channel(buffer, 0, recording.left.map(for_speaker))
  fill_channel(buffer, 1, recording.right.map(for_speaker))
  buffer
}

// Claims name this, since they can't name the browser's own method.
fn fill_channel(buffer: AudioBuffer, channel: Int, samples: List<F32>) {
  buffer.copy_to_channel(samples, channel)
}

// The sound begins after `start_delay`.
pub fn play_from(seconds: F64) {
  (some(context), some(track)) = (@audio, @cued) else return
  source = AudioBufferSourceNode(context, buffer: track.buffer)
  plug_in(context, source, delay: start_delay)
  (from, begins) = (in_samples(seconds), in_samples(context.current_time + start_delay))
  source.start(in_seconds(begins), in_seconds(from))
  @playing = Playing { recording: track.recording, source, from, origin: begins - from }
}

// Blends the recording that's playing into this one, at the same moment of the drive.
pub fn blend_into(recording: Recording) {
  // A blend takes a moment to work out. If that makes it miss its start, it's given more notice.
  var notice = 0.15
  while not try_blend(recording, notice) { notice *= 2.0 }
}

// Returns false, and leaves the sound as it was, if `notice` seconds weren't enough.
fn try_blend(recording: Recording, notice: F64) -> Bool {
  claim before to_buffer(_, copied) { blend(to: recording) returned copied }

  (some(context), some(output), some(current)) = (@audio, @fader, @playing) else return true

  // The last blend's source may not have begun yet, and the one before it would play on till then.
  from = max(in_samples(context.current_time + notice) - current.origin, current.from)
  if from >= recording.left.size { return true }
  mix = blend(current.recording, recording, from)
  source = AudioBufferSourceNode(context, buffer: to_buffer(context, mix))
  begins = in_seconds(current.origin + from)
  if begins < context.current_time + start_delay { return false }

  // The mix takes over on the very sample at which the old source stops.
  source.connect(output)
  current.source.stop(begins)
  source.start(begins, in_seconds(from))
  @playing = Playing { recording: mix, source, from, origin: current.origin }
  true
}

fn in_samples(seconds: F64) -> Int { (seconds * F64(sample_rate)).round().to_int_clamped() }

fn in_seconds(samples: Int) -> F64 { F64(samples) / F64(sample_rate) }

// Plays a bench for as long as the caller keeps the result, through which it can be changed.
pub fn play_bench(bench: Bench) -> Kept<Bench>? {
  context = try @audio
  (node, kept) = try await sound.keep(context, () => copy bench, Bench.fill)
  plug_in(context, node)
  kept
}

pub fn hush() {
  (some(context), some(output)) = (@audio, @fader) else return

  // A fade-in that's still to come would bring the sound back.
  output.gain.cancel_scheduled_values(context.current_time)
  output.gain.set_target_at_time(0, context.current_time, fade_seconds)
}

fn plug_in(context: AudioContext, source: AudioNode, delay: F64 = 0.0) {
  if @fader is some(previous) { previous.disconnect() }
  next = GainNode(context, gain: 0)
  next.gain.set_target_at_time(1, context.current_time + delay, fade_seconds)
  source.connect(next)
  next.connect(context.destination)
  @fader = next
}
