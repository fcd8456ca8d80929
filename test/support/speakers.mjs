// Runs in the page, stands in for its speakers, and keeps every sample that they're sent.
import { until } from "./controls.mjs";

export const rate = 44_100;

// The left and right channels, by the audio clock. Chromium is stopped before they can fill up.
export const played = [0, 1].map(() => new Float32Array(120 * rate));
let playedCount = 0;

export let context;

// A script can make these as long as they are for Bluetooth headphones, or on a slow phone.
export const delays = { secondsToWake: 0, secondsToEar: 0, secondsToCopy: 0 };

function spin(seconds) {
  const end = performance.now() + 1000 * seconds;
  while (performance.now() < end);
}

window.AudioContext = class extends AudioContext {
  #inlet = new GainNode(this, { channelCount: 2, channelCountMode: "explicit" });

  // The clock is held until the tap is in place, so that it misses nothing.
  #tapped = this.suspend().then(() => this.#tap());

  constructor(options) {
    super(options);
    context = this;

    // Its clock starts from 0.
    for (const ear of played) ear.fill(0);
    playedCount = 0;
  }

  async #tap() {
    await this.audioWorklet.addModule("/support/tap.mjs");
    const tap = new AudioWorkletNode(this, "tap");
    tap.port.onmessage = ({ data: { start, channels } }) => {
      if (context !== this) return;
      channels.forEach((block, channel) => played[channel].set(block, start));
      playedCount = start + 128;
    };
    this.#inlet.connect(tap).connect(super.destination);
  }

  get destination() {
    return this.#inlet;
  }

  get outputLatency() {
    return delays.secondsToEar;
  }

  // If Chromium is suspended in the middle of a batch of samples, its clock counts the rest though
  // they're never played, and a blend then begins out of step. So this waits for a batch to end.
  suspend() {
    const [clock, start] = [this.currentTime, performance.now()];
    while (clock > 0 && this.currentTime === clock && performance.now() < start + 100);
    spin(0.002);
    return super.suspend();
  }

  async resume() {
    await this.#tapped;
    await new Promise((resolve) => setTimeout(resolve, 1000 * delays.secondsToWake));
    await super.resume();
  }
};

const { copyToChannel } = AudioBuffer.prototype;
AudioBuffer.prototype.copyToChannel = function (...what) {
  spin(delays.secondsToCopy);
  copyToChannel.apply(this, what);
};

// Lets so many seconds be played, and gives the time in samples at their end.
export async function listenFor(seconds) {
  const end = Math.round((context.currentTime + seconds) * rate);
  await until("the speakers have played", () => playedCount >= end);
  return end;
}

export const peak = (samples) => samples.reduce((most, sample) => Math.max(most, Math.abs(sample)), 0);

// If the speakers played a stretch of this recording from `start` to `end`, with every sample in its
// own channel, this gives the sample at which that stretch begins. Otherwise it gives -1.
export function placeIn(recording, start, end) {
  const heard = played.map((channel) => channel.subarray(start, end));
  const halfStep = 0.5 / 32_768;
  return recording[0].findIndex((_, place) =>
    heard.every((samples, channel) =>
      samples.every((sample, at) => Math.abs(sample - recording[channel][place + at]) < halfStep),
    ),
  );
}
