#!/usr/bin/env node
// Page tests can't hear. This taps whatever the built page sends to the speakers, and measures it.
import { runInPage } from "./support/chromium.mjs";

async function listen() {
  const { button, slide } = await import("/support/controls.mjs");

  let meter;
  const plugged = new Set();
  const { connect, disconnect } = AudioNode.prototype;
  AudioNode.prototype.connect = function (target) {
    if (target instanceof AudioDestinationNode) {
      meter ??= new AnalyserNode(this.context, { fftSize: 8192, smoothingTimeConstant: 0 });
      connect.call(this, meter);
      plugged.add(this);
    }
    return connect.call(this, target);
  };
  AudioNode.prototype.disconnect = function () {
    plugged.delete(this);
    disconnect.call(this);
  };

  function peak() {
    const samples = new Float32Array(8192);
    meter?.getFloatTimeDomainData(samples);
    return Math.max(...samples.map(Math.abs));
  }

  function isStrongestNote(hertz) {
    const levels = new Float32Array(meter.frequencyBinCount);
    meter.getFloatFrequencyData(levels);
    const strongest = (levels.indexOf(Math.max(...levels)) * meter.context.sampleRate) / meter.fftSize;
    return Math.abs(strongest - hertz) < 6;
  }

  // An engine that's only sweeping through a note doesn't stay on it for half a second.
  function holdsNote(hertz) {
    let since = meter.context.currentTime;
    return () => {
      if (!isStrongestNote(hertz)) since = meter.context.currentTime;
      return meter.context.currentTime - since > 0.5;
    };
  }

  const report = [];
  async function until(what, isSo) {
    const start = performance.now();
    while (!isSo()) {
      if (performance.now() - start > 30_000) throw new Error(`It never happened that ${what}.`);
      await new Promise((resolve) => setTimeout(resolve, 20));
      if (peak() > 0.5) throw new Error("The sound went above the ceiling.");
      if (plugged.size > 1) throw new Error("Two sounds were plugged in at once.");
    }
    report.push(`${what}, after ${Math.round(performance.now() - start)} ms`);
  }

  async function press(label, what, isSo) {
    button(label).click();
    await until(what, isSo);
  }

  await until("the page loads", () => button("V10"));
  await press("Drive past", "the drive is heard", () => peak() > 0.05);
  await press("Pause", "a pause is silent", () => peak() < 0.0001);
  await press("Run it live", "the live engine is heard", () => peak() > 0.05);

  slide("Pedal", 100);
  await press("V10", "it becomes a V10, with 750 firings a second on each side", () => isStrongestNote(750));
  await press("Drive past", "the drive takes over", () => peak() > 0.05 && !isStrongestNote(750));
  await press("Run it live", "the live engine takes over", () => isStrongestNote(750));

  // That's 17,228 rpm. Much lower, and the pipes' own notes would be stronger than the firings'.
  slide("Pedal", 95);
  await until("an eased pedal settles at 718 firings a second", holdsNote(718));
  await press("Switch off", "it's silent again", () => peak() < 0.0001);
  return report.join("\n");
}

console.log(await runInPage(listen));
