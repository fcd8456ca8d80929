#!/usr/bin/env node
// Stops the built page's sound, and listens to how it dies away and how the next one follows.
import { runInPage } from "./support/chromium.mjs";

async function stopAndListen() {
  const { button, expect, press, slide, until } = await import("/support/controls.mjs");
  const speakers = await import("/support/speakers.mjs");
  const { listenFor, peak, played, rate } = speakers;
  const { isRecorded, samples, shownTime } = await import("/support/drives.mjs");

  const report = [];
  const loudest = (from, to) => Math.max(...played.map((ear) => peak(ear.subarray(from, to))));

  // The first sample from this one on that begins a millisecond of silence.
  function silenceAfter(start, end) {
    let at = start;
    while (at < end && loudest(at, at + samples(0.001)) > 1e-6) at++;
    return at;
  }

  async function expectFade(what, stop) {
    const asked = await listenFor(0);
    await stop();
    const end = await listenFor(0.4);
    const level = loudest(asked - samples(0.02), asked);
    expect(level > 0.05, `Before ${what}, the sound was only at ${level}.`);

    // A sound that overlapped the next would have no silence after it.
    const gone = silenceAfter(asked, end);
    expect(gone - asked < samples(0.2), `After ${what}, there was no silence within 0.2 s.`);

    let lastHeard = gone;
    while (loudest(lastHeard, lastHeard + 1) < level / 100) lastHeard--;
    const tail = loudest(lastHeard - samples(0.005), lastHeard + 1);
    expect(tail < level / 4, `After ${what}, the sound fell from ${tail.toFixed(3)} to nothing within 5 ms.`);
    report.push(`After ${what}, it was gone in ${Math.round((1000 * (gone - asked)) / rate)} ms.`);
  }

  async function drive() {
    slide("Time", 74);
    await until("the car is moved", () => shownTime() < 7.6 && !button("Switch off"));
    if (!button("Pause")) await press("Drive past");
    await until("the car is about to pass", () => shownTime() > 7.85);
  }

  async function runLive() {
    if (!button("Switch off")) await press("Run it live");
    await until("the engine is heard", () => {
      const now = samples(speakers.context.currentTime);
      return loudest(now - samples(0.1), now) > 0.05;
    });
    await listenFor(0.5);
  }

  await press("Steady");
  await press("V12");
  await until("the recording is ready", isRecorded);

  await runLive();
  await expectFade("Switch off", () => press("Switch off"));
  await runLive();
  await expectFade("Drive past", () => press("Drive past"));
  await drive();
  await expectFade("Run it live", () => press("Run it live"));
  await drive();
  await expectFade("a move along the tape", () => slide("Time", 20));
  return report.join("\n");
}

console.log(await runInPage(stopAndListen));
