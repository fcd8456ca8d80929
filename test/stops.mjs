#!/usr/bin/env node
// Stops the built page's sound, and listens to how it dies away and how the next one follows.
import { runInPage } from "./support/chromium.mjs";

async function stopAndListen() {
  const controls = await import("/support/controls.mjs");
  const { button, expect, field, press, shownTime, sleep, slide, until, untilRecorded } = controls;
  const { holdUntilRecorded } = await import("/support/drives.mjs");
  const { expectSafeLevel, isHeard, listenFor, loudest, rate, samples } = await import("/support/speakers.mjs");

  const report = [];

  // The first sample from this one on that begins a millisecond of silence.
  function silenceAfter(start, end) {
    let at = start;
    while (at < end && loudest(at, at + samples(0.001)) > 1e-6) at++;
    return at;
  }

  async function expectFade(what, stop) {
    const asked = await listenFor(0);
    await stop();
    const end = await listenFor(0.4);
    const level = loudest(asked - samples(0.02), asked);
    expect(level > 0.05, `Before ${what}, the sound was only at ${level}.`);

    // A sound that overlapped the next would have no silence after it.
    const gone = silenceAfter(asked, end);
    expect(gone - asked < samples(0.2), `After ${what}, there was no silence within 0.2 s.`);

    let lastHeard = gone;
    while (loudest(lastHeard, lastHeard + 1) < level / 100) lastHeard--;
    const tail = loudest(lastHeard - samples(0.005), lastHeard + 1);
    expect(tail < level / 4, `After ${what}, the sound fell from ${tail.toFixed(3)} to nothing within 5 ms.`);
    report.push(`After ${what}, it was gone in ${Math.round((1000 * (gone - asked)) / rate)} ms.`);
  }

  async function drive() {
    slide("Time", 74);
    await until("the car is moved", () => shownTime() < 7.6 && !button("Switch off"));
    if (!button("Pause")) await press("Drive past");
    await until("the car is about to pass", () => shownTime() > 7.85);
  }

  async function runLive() {
    if (!button("Switch off")) await press("Run it live");
    await until("the engine is heard", () => isHeard(0.05));
    await listenFor(0.5);
  }

  await press("Steady");
  await press("V12");
  await untilRecorded();

  // With the speakers held, the blend is sure to come as the car passes.
  async function blend() {
    await drive();
    await holdUntilRecorded(() => slide("From the road", 21 - field("From the road").value));
    await listenFor(0.2);
  }

  const isOn = () => button("Pause") || button("Switch off");
  const toggle = (on, off) => (button(off) ?? button(on)).click();
  const sounds = { "a drive": drive, "a blend": blend, "the live engine": runLive };

  // These are all that a person can do to the sound. Each stops whatever is being heard.
  const stops = {
    "the first button": () => toggle("Drive past", "Pause"),
    "the live button": () => toggle("Run it live", "Switch off"),
    "a move along the tape": () => slide("Time", 20),
    "a move to the end": () => slide("Time", 130),
    "going to another tab": async () => {
      Object.defineProperty(document, "visibilityState", { value: "hidden", configurable: true });
      Object.defineProperty(document, "hidden", { value: true, configurable: true });
      document.dispatchEvent(new Event("visibilitychange", { bubbles: true }));
      await until("the page falls silent", () => !isOn());
      delete document.visibilityState;
      delete document.hidden;
    },
  };

  // A second press comes while the first one's fade is under way.
  for (const name of ["the first button", "the live button"]) {
    stops[`${name}, twice`] = async () => {
      stops[name]();
      await sleep(0.005);
      stops[name]();
    };
  }

  for (const [sound, start] of Object.entries(sounds)) {
    for (const [name, stop] of Object.entries(stops)) {
      await start();
      await expectFade(`${name} in ${sound}`, stop);

      // Whatever the buttons say is on has to be heard, and nothing else.
      if (isOn()) await until(`the sound follows ${name} in ${sound}`, () => isHeard(0.001));
      expect(isOn() || !isHeard(0), `After ${name} in ${sound}, something is still heard.`);
    }
  }

  expectSafeLevel();
  return report.join("\n");
}

console.log(await runInPage(stopAndListen));
