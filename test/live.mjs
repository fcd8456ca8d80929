#!/usr/bin/env node
// Listens to the built page's live engine: its note, its level, and how it takes turns with a drive.
import { runInPage } from "./support/chromium.mjs";

async function listen() {
  const { expect, press, slide, until } = await import("/support/controls.mjs");
  const speakers = await import("/support/speakers.mjs");
  const { expectSafeLevel, isHeard, mostPluggedIn, strongestNote } = speakers;

  const isSilent = () => !isHeard(0.0001, 0.2);
  const isNote = (hertz) => Math.abs(strongestNote() - hertz) < 6;

  // An engine that's only sweeping through a note doesn't stay on it for half a second.
  function holdsNote(hertz) {
    let since = speakers.context.currentTime;
    return () => {
      if (!isNote(hertz)) since = speakers.context.currentTime;
      return speakers.context.currentTime - since > 0.5;
    };
  }

  const report = [];
  async function expectAfter(act, what, isSo) {
    await act();
    const start = performance.now();
    await until(what, isSo, 30);
    report.push(`${what}, after ${Math.round(performance.now() - start)} ms`);
  }

  await expectAfter(() => press("Drive past"), "the drive is heard", () => isHeard(0.05));
  await expectAfter(() => press("Pause"), "a pause is silent", isSilent);
  await expectAfter(() => press("Run it live"), "the live engine is heard", () => isHeard(0.05));

  slide("Pedal", 100);
  await expectAfter(() => press("V10"), "it becomes a V10, with 750 firings a second on each side", () => isNote(750));
  await expectAfter(() => press("Drive past"), "the drive takes over", () => isHeard(0.05) && !isNote(750));
  await expectAfter(() => press("Run it live"), "the live engine takes over", () => isNote(750));

  // That's 17,228 rpm. Much lower, and the pipes' own notes would be stronger than the firings'.
  await expectAfter(() => slide("Pedal", 95), "an eased pedal settles at 718 firings a second", holdsNote(718));
  await expectAfter(() => press("Switch off"), "it's silent again", isSilent);

  expectSafeLevel();
  expect(mostPluggedIn() === 1, `${mostPluggedIn()} sounds were plugged in at once.`);
  return report.join("\n");
}

console.log(await runInPage(listen));
