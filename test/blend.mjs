#!/usr/bin/env node
// Changes things during a drive on the built page, and accounts for every sample that's played.
import { runInPage } from "./support/chromium.mjs";

async function changeAndListen() {
  const controls = await import("/support/controls.mjs");
  const { button, choose, expect, nextFrame, press, recordingAfter, shownTime, slide, until } = controls;
  const { recordClassics, runFromThunder } = await import("/support/classics.mjs");
  const { expectBlends, expectFirings, expectOnly, pause, setOff } = await import("/support/drives.mjs");
  const { listenFor, rate, samples } = await import("/support/speakers.mjs");

  const report = [];

  // How much of each of two recordings there is in the fiftieth of a second around a sample.
  function strengths(heard, one, other, middle) {
    const [mix, a, b] = [heard, one, other].map(([left]) => left.subarray(middle - 441, middle + 441));
    const dot = (x, y) => x.reduce((sum, sample, at) => sum + sample * y[at], 0);
    const scale = dot(a, a) * dot(b, b) - dot(a, b) ** 2;
    return [[a, b], [b, a]].map(([x, y]) => (dot(mix, x) * dot(y, y) - dot(mix, y) * dot(a, b)) / scale);
  }

  const { single, thunder, v12 } = await recordClassics();

  // Lets the drive run to 6 s, and expects it to have blended from Rolling Thunder into each of these.
  async function expectToEndWith(drive, recordings, what) {
    await drive.reach(6);
    await pause();
    const starts = expectBlends(drive, [thunder, ...recordings], 6);
    report.push(`Blends began at ${starts.map((start) => (start / rate).toFixed(2)).join(" and ")} s, to end with ${what}.`);
    expectOnly(drive, recordings.at(-1), samples(5), samples(6), what);
  }

  async function anotherEngine() {
    const drive = await setOff(thunder);
    await drive.reach(2);
    await press("V12");
    await drive.recordBy(3.6);
    await until("the drive ends", () => button("Drive past"));
    const length = drive.soundTime();
    expect(Math.abs(length - 13) < 0.2, `The drive took ${length} s.`);

    const [start] = expectBlends(drive, [thunder, v12], 12.7);
    expectOnly(drive, thunder, samples(0.3), start, "Rolling Thunder");
    expectOnly(drive, v12, start + rate / 2, samples(12.7), "the V12");
    expectFirings(drive, 1.5, 443);
    expectFirings(drive, 5, 797);
    const halfway = strengths(drive.heard, thunder, v12, start + rate / 4);
    report.push(`The V12 came in at ${start / rate} s, and halfway the strengths were ${halfway}.`);
    expect(halfway.every((strength) => 0.65 < strength && strength < 0.75), report.at(-1));
  }

  async function anotherGear() {
    const fifth = await recordingAfter(() => choose("gear", 5));
    choose("gear", "");
    const drive = await setOff(thunder);
    await drive.reach(2);
    choose("gear", 5);
    await drive.recordBy(3.6);
    await expectToEndWith(drive, [fifth], "fifth gear");
    expectFirings(drive, 5, 273);
    choose("gear", "");
  }

  async function draggedPipe() {
    await press("Pipes");
    const short = await recordingAfter(() => slide("Left tailpipe", 100));
    slide("Left tailpipe", 210);
    const drive = await setOff(thunder);
    await drive.reach(1);
    for (let length = 210; length > 100; ) {
      await nextFrame();
      length = Math.max(Math.round(210 - 55 * (drive.soundTime() - 1)), 100);
      slide("Left tailpipe", length);
    }

    expect(shownTime() > 2.5, `The car only got to ${shownTime()} s during the drag.`);
    await drive.recordBy(3.6);
    await expectToEndWith(drive, [short], "the short tailpipe");
  }

  async function changeDuringBlend() {
    const drive = await setOff(thunder);
    await drive.reach(1);
    await press("Single");
    await drive.recordBy(2);
    await listenFor(0.1);
    await press("V12");
    await drive.recordBy(3.6);
    await expectToEndWith(drive, [single, v12], "the V12");
  }

  await runFromThunder([anotherEngine, anotherGear, draggedPipe, changeDuringBlend]);
  return report.join("\n");
}

console.log(await runInPage(changeAndListen));
