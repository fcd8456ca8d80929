#!/usr/bin/env node
// Holds up the built page's real audio, and times the notice that says so.
import { runInPage } from "./support/chromium.mjs";

async function holdAndWatch() {
  const { button, expect, press, says, shownTime, until, untilRecorded } = await import("/support/controls.mjs");
  const speakers = await import("/support/speakers.mjs");
  const { delays, listenFor, peak, played, rate } = speakers;

  const hasNotice = () => says("The sound is waiting for the browser or the speakers.");
  const report = [];

  async function expectNotice(when, act) {
    const start = performance.now();
    await act();
    await until(`${when}, the notice comes`, hasNotice);
    const seconds = (performance.now() - start) / 1000;
    report.push(`${when}, the notice came after ${seconds.toFixed(1)} s.`);
    expect(seconds > 2.8, report.at(-1));
  }

  async function expectSound(when) {
    delays.secondsToWake = 0;
    await speakers.context.resume();
    await until(`${when}, the notice goes`, () => !hasNotice());
    const end = await listenFor(1);
    expect(peak(played[0].subarray(end - rate / 2, end)) > 0.001, `${when}, there's no sound.`);
  }

  delays.secondsToWake = 3600;
  await untilRecorded();
  await expectNotice("At the start of a drive", () => press("Drive past"));
  expect(shownTime() === 0, "The car has left the line in silence.");
  await press("Pause");
  await until("a pause removes the notice", () => !hasNotice());

  await expectNotice("At the start of a live run", () => press("Run it live"));
  expect(button("Switch off"), "The live engine has given up.");
  await expectSound("Once the live engine can be heard");
  await expectNotice("In the middle of a live run", () => speakers.context.suspend());
  await press("Switch off");
  await until("switching off removes the notice", () => !hasNotice());

  await press("Drive past");
  await until("the car moves", () => shownTime() > 0.65);
  await expectNotice("In the middle of a drive", () => speakers.context.suspend());
  await expectSound("Once the drive can be heard again");
  return report.join("\n");
}

console.log(await runInPage(holdAndWatch));
