// Runs on the audio thread, and hands the page each block that's played, with its time in samples.
registerProcessor(
  "tap",
  class extends AudioWorkletProcessor {
    process([channels]) {
      this.start ??= currentFrame;
      this.port.postMessage({ start: this.start, channels });
      this.start += 128;
      return true;
    }
  },
);
