#!/usr/bin/env node
// Slows the processor four times, changes things during a drive, and times the built page's frames.
import { runInPage } from "./support/chromium.mjs";

async function changeAndWatch() {
  const { expect, press, recordingAfter, until } = await import("/support/controls.mjs");
  const { rate } = await import("/support/speakers.mjs");
  const { expectBlends, expectOnly, isRecorded, pause, samples, setOff } = await import("/support/drives.mjs");
  const { devTools } = await import("/support/outside.mjs");

  const frame = () => new Promise(requestAnimationFrame).then(() => performance.now() / 1000);

  // The longest time between two frames, from just after a change until its blend is over.
  async function longestHold(drive) {
    await until("the change is drawn", () => !isRecorded());
    await frame();
    let [last, longest, end] = [await frame(), 0, 12];
    while (drive.soundTime() < end) {
      const now = await frame();
      [last, longest] = [now, Math.max(longest, now - last)];
      if (isRecorded()) end = Math.min(end, drive.soundTime() + 1.5);
    }
    return longest;
  }

  await press("Steady");
  const v12 = await recordingAfter(() => press("V12"));
  const thunder = await recordingAfter(() => press("Cross-plane V8"));
  await devTools("Emulation.setCPUThrottlingRate", { rate: 4 });

  const drive = await setOff(thunder);
  await drive.reach(2);
  await press("V12");
  const hold = await longestHold(drive);
  const end = drive.soundTime();
  await pause();
  expect(hold < 0.2, `The picture stood still for ${hold.toFixed(2)} s.`);
  const [start] = expectBlends(drive, [thunder, v12], end);
  expectOnly(drive, v12, start + rate / 2, samples(end), "the V12");
  return `The picture stood still for ${hold.toFixed(2)} s at most.`;
}

console.log(await runInPage(changeAndWatch));
