// Runs in the page, stands in for its speakers, and keeps every sample that they're sent.
import { expect, sleep, until } from "./controls.mjs";

export const rate = 44_100;
export const samples = (seconds) => Math.round(seconds * rate);

// The left and right channels, by the audio clock. Chromium is stopped before they can fill up.
export const played = [0, 1].map(() => new Float32Array(120 * rate));
let playedCount = 0;

export let context;

// A script can make these as long as they are for Bluetooth headphones, or on a slow phone.
export const delays = { secondsToWake: 0, secondsToEar: 0, secondsToCopy: 0 };

function spin(seconds) {
  const end = performance.now() + 1000 * seconds;
  while (performance.now() < end);
}

window.AudioContext = class extends AudioContext {
  #inlet = new GainNode(this, { channelCount: 2, channelCountMode: "explicit" });

  meter = new AnalyserNode(this, { fftSize: 8192, smoothingTimeConstant: 0 });

  // The clock is held until the tap is in place, so that it misses nothing.
  #tapped = this.suspend().then(() => this.#tap());

  constructor(options) {
    super(options);
    context = this;

    // Its clock starts from 0.
    for (const ear of played) ear.fill(0);
    playedCount = 0;
  }

  async #tap() {
    await this.audioWorklet.addModule("/support/tap.mjs");
    const tap = new AudioWorkletNode(this, "tap");
    tap.port.onmessage = ({ data: { start, channels } }) => {
      if (context !== this) return;
      channels.forEach((block, channel) => played[channel].set(block, start));
      playedCount = start + 128;
    };
    this.#inlet.connect(this.meter).connect(tap).connect(super.destination);
  }

  get destination() {
    return this.#inlet;
  }

  get outputLatency() {
    return delays.secondsToEar;
  }

  // If Chromium is suspended in the middle of a batch of samples, its clock counts the rest though
  // they're never played, and a blend then begins out of step. So this waits for a batch to end.
  suspend() {
    const [clock, start] = [this.currentTime, performance.now()];
    while (clock > 0 && this.currentTime === clock && performance.now() < start + 100);
    spin(0.002);
    return super.suspend();
  }

  async resume() {
    await this.#tapped;
    await sleep(delays.secondsToWake);
    await super.resume();
  }
};

const { copyToChannel } = AudioBuffer.prototype;
AudioBuffer.prototype.copyToChannel = function (...what) {
  spin(delays.secondsToCopy);
  copyToChannel.apply(this, what);
};

const pluggedIn = new Set();
let mostAtOnce = 0;
const { connect, disconnect } = AudioNode.prototype;
AudioNode.prototype.connect = function (target) {
  if (target === this.context.destination) mostAtOnce = Math.max(mostAtOnce, pluggedIn.add(this).size);
  return connect.call(this, target);
};
AudioNode.prototype.disconnect = function () {
  pluggedIn.delete(this);
  disconnect.call(this);
};

// The most sounds that have been connected to the speakers at once.
export const mostPluggedIn = () => mostAtOnce;

// Lets so many seconds be played, and gives the time in samples at their end.
export async function listenFor(seconds) {
  const end = samples(context.currentTime + seconds);
  await until("the speakers have played", () => playedCount >= end);
  return end;
}

export const peak = (sound) => sound.reduce((most, sample) => Math.max(most, Math.abs(sample)), 0);

// The peak in either ear, from one sample to another.
export const loudest = (from, to) => Math.max(...played.map((ear) => peak(ear.subarray(from, to))));

// Whether the sound has passed this level in the last so many seconds that were played.
export const isHeard = (level = 0.01, seconds = 0.1) =>
  loudest(Math.max(playedCount - samples(seconds), 0), playedCount) > level;

// Checks all that has been played, and gives its peak.
export function expectSafeLevel() {
  const level = loudest(0, playedCount);
  expect(level <= 0.5, `The sound reached ${level} of full scale, which is above the safe level.`);
  return level;
}

// In hertz, of the last fifth of a second.
export function strongestNote() {
  const levels = new Float32Array(context.meter.frequencyBinCount);
  context.meter.getFloatFrequencyData(levels);
  return (levels.indexOf(Math.max(...levels)) * rate) / context.meter.fftSize;
}

// If the speakers played a stretch of this recording from `start` to `end`, with every sample in its
// own channel, this gives the sample at which that stretch begins. Otherwise it gives -1.
export function placeIn(recording, start, end) {
  const heard = played.map((channel) => channel.subarray(start, end));
  const halfStep = 0.5 / 32_768;
  return recording[0].findIndex((_, place) =>
    heard.every((ear, channel) =>
      ear.every((sample, at) => Math.abs(sample - recording[channel][place + at]) < halfStep),
    ),
  );
}
