#!/usr/bin/env node
// Makes changes at awkward moments on the built page, and listens for the latest choice.
import { runInPage } from "./support/chromium.mjs";

async function interruptAndListen() {
  const controls = await import("/support/controls.mjs");
  const { button, expect, isRecorded, press, shownTime, slide, until, untilRecorded } = controls;
  const { recordClassics, runFromThunder } = await import("/support/classics.mjs");
  const drives = await import("/support/drives.mjs");
  const { expectBlends, expectOnly, firstDifference, holdUntilRecorded, pause, setOff } = drives;
  const { delays, expectSafeLevel, listenFor, peak, played, rate, samples } = await import("/support/speakers.mjs");

  const { single, thunder, v12 } = await recordClassics();

  async function changeAt(seconds, label, from = 0) {
    slide("Time", 10 * from);
    const drive = await setOff(thunder, from);
    await drive.reach(seconds);
    await press(label);
    return drive;
  }

  // The speaker's fade-in has to begin at `from`, and to let through nothing but the V12.
  async function expectOnlyV12(from, act) {
    const drive = await setOff(v12, from, act);
    await drive.reach(from + 1);
    await pause();
    const fadingIn = v12.map((ear) =>
      ear.map((sample, at) => sample * Math.max(1 - Math.exp((from - at / rate) / 0.015), 0)),
    );
    const stray = firstDifference(drive.heard, fadingIn, samples(from), samples(from + 1), 0.001);
    expect(stray < 0, `At ${stray / rate} s, the sound isn't just the V12.`);
    expectOnly(drive, v12, samples(from + 0.3), samples(from + 1), "the V12");
  }

  async function afterAPause() {
    await changeAt(2, "V12");
    await press("Pause");
    const paused = shownTime();
    const drive = await setOff(v12, paused);
    await drive.reach(paused + 1);
    await pause();
    expectOnly(drive, v12, samples(paused + 0.2), samples(paused + 1), "the V12, from the pause");
  }

  async function afterAMove() {
    await changeAt(2, "V12");
    await expectOnlyV12(11, () => slide("Time", 110));
  }

  async function afterAMoveBackOverABlend() {
    const drive = await changeAt(1, "V12");
    await drive.recordBy(2);
    await drive.reach(3);
    await expectOnlyV12(0.5, async () => {
      slide("Time", 5);
      await until("the car goes back", () => shownTime() < 2);
    });
  }

  async function atTheEnd() {
    const drive = await changeAt(12.9, "V12", 12);
    await until("the drive ends", () => button("Drive past"));
    await untilRecorded();
    await drive.reach(14.5);
    expectOnly(drive, thunder, samples(12.3), samples(12.9), "Rolling Thunder");
    const rest = drive.heard.map((ear) => peak(ear.subarray(samples(13), samples(14.5))));
    expect(Math.max(...rest) === 0, "Something was heard after the drive had ended.");
    await expectOnlyV12(0);
  }

  // With the speakers held, the second recording is sure to arrive in the middle of the first blend.
  async function duringABlend() {
    const drive = await changeAt(0.5, "Single");
    await drive.recordBy(1.5);
    await listenFor(0.15);
    await holdUntilRecorded(() => press("V12"));
    const end = drive.soundTime() + 1.5;
    await drive.reach(end);
    await pause();
    expectBlends(drive, [thunder, single, v12], end);
    expectOnly(drive, v12, samples(end - 0.5), samples(end), "the V12");
  }

  async function onASlowDevice() {
    const drive = await changeAt(0.5, "V12");
    delays.secondsToCopy = 0.1;
    await untilRecorded();
    delays.secondsToCopy = 0;
    const end = drive.soundTime() + 2;
    await drive.reach(end);
    await pause();
    expectBlends(drive, [thunder, v12], end);
  }

  // The live engine is the same in both ears, and no drive is.
  async function liveBeforeTheBlend() {
    await changeAt(0.5, "V12");
    const { copyToChannel } = AudioBuffer.prototype;
    delays.secondsToCopy = 0.05;
    AudioBuffer.prototype.copyToChannel = function (...what) {
      AudioBuffer.prototype.copyToChannel = copyToChannel;
      setTimeout(() => button("Run it live").click());
      copyToChannel.apply(this, what);
    };
    await until("the engine is live and the recording is ready", () => button("Switch off") && isRecorded());
    delays.secondsToCopy = 0;
    const end = await listenFor(1.5);
    const [left, right] = played.map((ear) => ear.subarray(end - rate, end));
    expect(left.every((sample, at) => sample === right[at]), "A late blend was heard with the live engine.");
    await press("Switch off");
  }

  async function asTheCarPasses() {
    slide("Time", 65);
    const drive = await setOff(thunder, 6.5);
    await drive.reach(7.5);
    await holdUntilRecorded(() => press("V12"));
    await drive.reach(10);
    await pause();
    expectOnly(drive, v12, samples(9.5), samples(10), "the V12");
  }

  async function aNewName() {
    const drive = await setOff(thunder);
    slide("Name", "Mole");
    await until("the name changes", () => document.querySelector(".story").textContent.includes("Mole"));
    await drive.reach(2);
    await pause();
    expectOnly(drive, thunder, samples(0.3), samples(2), "Rolling Thunder");
  }

  await runFromThunder([
    afterAPause,
    afterAMove,
    afterAMoveBackOverABlend,
    atTheEnd,
    duringABlend,
    onASlowDevice,
    liveBeforeTheBlend,
    asTheCarPasses,
    aNewName,
  ]);

  const level = expectSafeLevel();
  return `The latest choice was always heard, and the loudest blend reached ${level.toFixed(3)} of full scale.`;
}

console.log(await runInPage(interruptAndListen));
