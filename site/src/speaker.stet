// The page's one way to make a sound. It plays a single source at a time, so two can't add up to
// more than the ceiling.
import browser
import sound
import worker { Kept }
import ./bench { Bench }
import ./blend { blend, blend_samples }
import ./level { for_speaker }
import ./recording { Recording }
import ./samples { in_samples, in_seconds, sample_rate }

// Starting and stopping over a few milliseconds avoids a click. In each of these times, a fade goes
// about two thirds of the way that's left.
const fade_in_seconds = 0.015
const fade_out_seconds = 0.005

// By then a sound is about a three-thousandth of what it was.
const seconds_to_die_away = 0.04

// A source that's told to start at once doesn't say when it did, and a blend has to know that to
// the sample. So each is started this many seconds ahead.
pub const start_delay = 0.02

// After this much copying, the picture gets a turn.
const longest_work = 20ms

// A recording, and the browser's copy of it.
data Cued { recording: Recording, buffer: AudioBuffer }

// A source that plays a recording through a fader, from the sample `start`. The recording's first
// sample falls at `origin` on the audio clock, which is in samples too.
data Playing {
  recording: Recording,
  source: AudioBufferSourceNode,
  fader: GainNode,
  start: Int,
  origin: Int,
}

// What's plugged in. Only once a sound has died away may the next begin.
type Output = free | recording(Playing) | bench(fader: GainNode) | dying_away(is_bench: Bool)

// The bench runs in a script that each context loads once. That can fail even after everyone has
// stopped waiting, so a load is in doubt until it's seen to succeed.
type BenchScript = untried | in_doubt | loaded

var audio: AudioContext? = none
var bench_script = BenchScript.untried
var cued: Cued? = none
var output = Output.free
pub live is_free = @output is :free
pub live is_bench_plugged_in = @output is :bench(_) | :dying_away(true)

// A browser allows sound only after a click or a key press, so call this in a handler. It returns
// false if the browser has no sound.
pub fn wake() -> Bool {
  if @audio is none and window.supports("AudioContext") {
    @audio = AudioContext(sample_rate: sample_rate)
  }

  resume(@audio else return false)
  true
}

action resume(context: AudioContext) {
  restart if running

  await context.resume()
}

action close(context: AudioContext) {
  overlap if running

  await context.close()
}

// A browser won't load the bench's script without https, unless the page is on the same machine.
pub fn lacks_https() -> Bool { not window.is_secure_context }

// The sound's own clock, in seconds. It's a port because a page test can't hurry the real one.
pub port AudioClock {
  // This stands still while the speakers are waking, or have stalled.
  now() -> F64

  // The time between a sound's being played and its being heard, which Bluetooth makes long.
  latency() -> F64
}

pub data BrowserAudioClock {}

pub BrowserAudioClock is AudioClock {
  fn now(self) -> F64 { current_time() }
  fn latency(self) -> F64 { output_latency() }
}

fn current_time() -> F64 { @audio?.current_time else 0.0 }

fn output_latency() -> F64 {
  if @audio is some(context) and context.supports("outputLatency") {
    context.output_latency
  } else {
    0.0
  }
}

// Makes a recording ready for `play_from`.
pub fn cue(recording: Recording) {
  claim before copy_stretch(_, copied, start, count) {
    copied == recording and start == 0 and count == recording.left.size
  }

  if @cued is some(cued) and cued.recording == recording { return }
  buffer = (@audio else return).create_buffer(2, recording.left.size, sample_rate)
  copy_stretch(buffer, recording, 0, recording.left.size)
  @cued = Cued { recording, buffer }
}

// Copies so many samples to the same place in the buffer, or as many as there are.
fn copy_stretch(buffer: AudioBuffer, recording: Recording, start: Size, count: Size) {
  require start <= recording.left.size

  // The browser plays channel 0 on the left, and channel 1 on the right.
  claim before fill_channel(_, channel, samples, place) {
    levels = if channel == 0 { recording.left } else { recording.right }
    place == start
      and samples.size == min(count, levels.size - start)
      and every at, sample in samples { sample == for_speaker(levels[start + at]) }
  }

  end = min(start + count, recording.left.size)
  fill_channel(buffer, 0, recording.left[start..end].map(for_speaker), start)
  fill_channel(buffer, 1, recording.right[start..end].map(for_speaker), start)
}

// Claims name this, since they can't name the browser's own method.
fn fill_channel(buffer: AudioBuffer, channel: Int, samples: List<F32>, start: Size) {
  buffer.copy_to_channel(samples, channel, start)
}

// The speaker has to be free. The sound begins after `start_delay`.
pub fn play_from(seconds: F64) {
  (some(context), some(ready)) = (@audio, @cued) else return
  source = AudioBufferSourceNode(context, buffer: ready.buffer)
  fader = plug_in(context, source)
  (start, begins) = (in_samples(seconds), in_samples(context.current_time + start_delay))
  source.start(in_seconds(begins), in_seconds(start))
  origin = begins - start
  @output = :recording(Playing { recording: ready.recording, source, fader, start, origin })
}

// If a recording is playing, this blends it into another, at the same moment of the drive. All at
// once, that would freeze the picture on a slow device, so it's copied in pieces and mixed in a
// worker. No other recording may be set playing until this returns.
pub fn blend_into(coming: Recording) {
  (some(context), :recording(_)) = (@audio, @output) else return
  buffer = context.create_buffer(2, coming.left.size, sample_rate)
  var rested = Clock.monotonic()
  for start in 0..coming.left.size by sample_rate {
    copy_stretch(buffer, coming, start, sample_rate)
    if Clock.monotonic() - rested > longest_work {
      await sleep(1ms)
      rested = Clock.monotonic()
    }
  }

  // A blend takes a moment to work out. If that makes it miss its start, it's set further ahead.
  var seconds_ahead = 0.15
  while await try_blend(coming, buffer, seconds_ahead) == :missed_its_start { seconds_ahead *= 2.0 }
}

// Only the first of these changes the sound. There's nothing to blend once the drive has been
// stopped, or if it ends before the blend would begin.
type BlendOutcome = blended | nothing_to_blend | missed_its_start

// Writes the blend's half second over the coming recording's buffer, and plays on from there. A
// later try begins later, so it writes over whatever of this one it would play.
fn try_blend(coming: Recording, buffer: AudioBuffer, seconds_ahead: F64) -> BlendOutcome {
  // What's copied is the half second of what `blend` returned, here or in the worker.
  claim before copy_stretch(_, copied, start, count) {
    count == 22_050
      and (blend(to: coming, start: start) returned copied
        or blend_in_worker(coming: coming, start: start) returned some(copied))
  }

  (some(context), :recording(playing)) = (@audio, @output) else return :nothing_to_blend

  // The last blend's source may not have begun yet, and the one before it would play on till then.
  start = max(in_samples(context.current_time + seconds_ahead) - playing.origin, playing.start)
  if start >= coming.left.size { return :nothing_to_blend }
  leaving = playing.recording
  mix = await blend_in_worker(leaving, coming, start) else blend(leaving, coming, start)

  // The drive may have been stopped during that wait.
  if @output is not :recording(_) { return :nothing_to_blend }
  copy_stretch(buffer, mix, start, blend_samples)
  source = AudioBufferSourceNode(context, buffer: buffer)
  begins = in_seconds(playing.origin + start)
  if begins < context.current_time + start_delay { return :missed_its_start }

  // The mix takes over on the very sample at which the old source stops.
  source.connect(playing.fader)
  playing.source.stop(begins)
  source.start(begins, in_seconds(start))
  @output = :recording(Playing { ..playing, recording: mix, source, start })
  :blended
}

// It's none if the worker's script couldn't be loaded. No claim can see a worker hand back its
// job's result, so this does nothing else.
fn blend_in_worker(leaving: Recording, coming: Recording, start: Size) -> Recording? {
  require start <= leaving.left.size == coming.left.size

  await worker.run(() => {
    claim blend(leaving, coming, start) returned result

    blend(leaving, coming, start)
  })
}

// A context that may have failed to load the bench's script would never try again, so this closes
// it and makes a new one. Call it before `load_bench`.
pub fn replace_context_if_in_doubt() {
  if @bench_script != :in_doubt { return }
  await until @is_free
  if @audio.take() is some(context) { close(context) }
  _ = wake()
}

// Gives a bench's node, for `play_bench`, and the means to change it. It lasts as long as the
// caller keeps that. It's none if the bench's script couldn't be loaded.
pub fn load_bench(bench: Bench) -> (AudioNode, Kept<Bench>)? {
  if @bench_script == :untried { @bench_script = :in_doubt }
  loaded = try await sound.keep(try @audio, () => copy bench, Bench.fill)
  @bench_script = :loaded
  loaded
}

// The speaker has to be free.
pub fn play_bench(node: AudioNode) { @output = :bench(plug_in(@audio else return, node)) }

// Fades out what's playing, and then unplugs it.
pub action hush() {
  skip if running

  context = @audio else return
  fader = match @output {
    :recording(playing) => playing.fader
    :bench(fader) => fader
    :free | :dying_away(_) => return
  }

  @output = :dying_away(is_bench: @output is :bench(_))

  // A fade-in that's still to come would bring the sound back.
  fader.gain.cancel_scheduled_values(context.current_time)
  fader.gain.set_target_at_time(0, context.current_time, fade_out_seconds)

  // If the audio stalls, so does the fade.
  gone = AudioClock.now() + seconds_to_die_away
  loop {
    left = (1000.0 * (gone - AudioClock.now())).round().to_int_clamped()
    if left <= 0 { break }
    await sleep(Duration.from_ms(left))
  }

  fader.disconnect()
  @output = :free
}

// Fades a source in, and gives its fader.
fn plug_in(context: AudioContext, source: AudioNode) -> GainNode {
  if not @is_free {
    panic("a sound is plugged in only once the last has died away")
  }

  fader = GainNode(context, gain: 0)
  fader.gain.set_target_at_time(1, context.current_time + start_delay, fade_in_seconds)
  source.connect(fader)
  fader.connect(context.destination)
  fader
}
