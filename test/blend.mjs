#!/usr/bin/env node
// Changes things during a drive on the built page, and accounts for every sample that's played.
import { runInPage } from "./support/chromium.mjs";

async function changeAndListen() {
  const { button, expect, press, saveRecording, until } = await import("/support/controls.mjs");
  const { rate } = await import("/support/speakers.mjs");
  const drives = await import("/support/drives.mjs");
  const { expectBlends, expectFirings, expectOnly, samples, setOff } = drives;

  const report = [];
  async function recordingAfter(change) {
    await change();
    return saveRecording();
  }

  // How much of each of two recordings there is in the fiftieth of a second around a sample.
  function strengths(heard, one, other, middle) {
    const [mix, a, b] = [heard, one, other].map(([left]) => left.subarray(middle - 441, middle + 441));
    const dot = (x, y) => x.reduce((sum, sample, at) => sum + sample * y[at], 0);
    const scale = dot(a, a) * dot(b, b) - dot(a, b) ** 2;
    return [[a, b], [b, a]].map(([x, y]) => (dot(mix, x) * dot(y, y) - dot(mix, y) * dot(a, b)) / scale);
  }

  await press("Steady");
  const v12 = await recordingAfter(() => press("V12"));
  const thunder = await recordingAfter(() => press("Cross-plane V8"));

  async function anotherEngine() {
    const drive = await setOff(thunder);
    await drive.reach(2);
    await press("V12");
    await drive.recordBy(3.6);
    await until("the drive ends", () => button("Drive past"));
    const length = drive.soundTime();
    expect(Math.abs(length - 13) < 0.2, `The drive took ${length} s.`);

    const [start] = expectBlends(drive, [thunder, v12], 12.7);
    expectOnly(drive, thunder, samples(0.3), start, "Rolling Thunder");
    expectOnly(drive, v12, start + rate / 2, samples(12.7), "the V12");
    expectFirings(drive, 1.5, 443);
    expectFirings(drive, 5, 797);
    const halfway = strengths(drive.heard, thunder, v12, start + rate / 4);
    report.push(`The V12 came in at ${start / rate} s, and halfway the strengths were ${halfway}.`);
    expect(halfway.every((strength) => 0.65 < strength && strength < 0.75), report.at(-1));
  }

  await anotherEngine();
  return report.join("\n");
}

console.log(await runInPage(changeAndListen));
