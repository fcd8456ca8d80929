#!/usr/bin/env node
// Slows the processor four times, changes things during a drive, and times the built page's frames.
import { runInPage } from "./support/chromium.mjs";

async function changeAndWatch() {
  const controls = await import("/support/controls.mjs");
  const { choose, expect, isRecorded, nextFrame, press, recordingAfter, saveRecording, slide, until } = controls;
  const { expectBlends, expectOnly, pause, setOff } = await import("/support/drives.mjs");
  const { devTools } = await import("/support/outside.mjs");
  const { rate, samples } = await import("/support/speakers.mjs");

  const frame = () => nextFrame().then(() => performance.now() / 1000);

  let isRecording = false;
  const { postMessage } = Worker.prototype;
  Worker.prototype.postMessage = function (...job) {
    isRecording = true;
    postMessage.apply(this, job);
  };

  // The longest time between two frames, from when a change's recording is begun until its blend is over.
  async function longestHold(drive) {
    isRecording = false;
    await until("the recording is begun", () => isRecording);
    let [last, longest, end] = [await frame(), 0, 12];
    while (drive.soundTime() < end) {
      const now = await frame();
      [last, longest] = [now, Math.max(longest, now - last)];
      if (isRecorded()) end = Math.min(end, drive.soundTime() + 1.5);
    }
    return longest;
  }

  // There's one of each kind of change, each made on top of the last.
  const changes = {
    "another engine": () => press("V12"),
    "another gear": () => choose("gear", 5),
    "a pipe": () => slide("Left tailpipe", 100),
    "another distance": () => slide("From the road", 30),
    "another run": () => press("Flat out"),
  };

  const slowDown = (rate) => devTools("Emulation.setCPUThrottlingRate", { rate });
  const report = [];
  await press("Pipes");
  let before = await recordingAfter(() => press("Steady"));
  for (const [name, change] of Object.entries(changes)) {
    slide("Time", 0);
    const drive = await setOff(before);
    await slowDown(4);
    await drive.reach(2);
    await change();
    const hold = await longestHold(drive);
    await slowDown(1);
    const end = drive.soundTime();
    await pause();
    report.push(`After ${name}, the picture stood still for ${hold.toFixed(2)} s at most.`);
    expect(hold < 0.2, report.at(-1));

    const after = await saveRecording();
    const [start] = expectBlends(drive, [before, after], end);
    expectOnly(drive, after, start + rate / 2, samples(end), `the recording with ${name}`);
    before = after;
  }

  return report.join("\n");
}

console.log(await runInPage(changeAndWatch));
