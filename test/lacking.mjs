#!/usr/bin/env node
// Has the built page do without Web Audio, the clipboard, or the script that makes recordings.
import assert from "node:assert/strict";
import { runInPage, runInPageWithout } from "./support/chromium.mjs";

async function lacksNothing() {
  const { describeSavedWav, press } = await import("/support/controls.mjs");

  const flatOut = await describeSavedWav();
  await press("Steady");
  return { flatOut, steady: await describeSavedWav() };
}

async function lacksWebAudio() {
  const controls = await import("/support/controls.mjs");
  const { button, describeSavedWav, expect, notices, press, shownTime, sleep, until } = controls;

  for (const name of Object.getOwnPropertyNames(window)) if (/Audio|GainNode/.test(name)) delete window[name];
  for (const label of ["Drive past", "Run it live"]) {
    await until("no notice is left", () => !notices());
    await press(label);
    await until(`${label} brings the notice`, () => notices().includes("This browser can't play sound."));
    await sleep(1);
    expect(button("Drive past") && button("Run it live"), `After ${label}, a button has changed its words.`);
    expect(shownTime() === 0, `After ${label}, the car has moved.`);
    document.querySelector('button[aria-label^="Dismiss"]').click();
  }

  return describeSavedWav();
}

async function lacksClipboard() {
  const { expect, press, says, until } = await import("/support/controls.mjs");

  navigator.clipboard.writeText = () => Promise.reject(new DOMException("Refused.", "NotAllowedError"));
  await press("Copy link");
  await until("the page says so", () => says("This browser wouldn't copy the link."));
  expect(!says("has been copied"), "A notice says that the link has been copied.");
}

async function lacksRecorder() {
  const { button, describeSavedWav, expect, notices, press, saveRecording } = await import("/support/controls.mjs");
  const { expectBlends, expectOnly, pause, setOff } = await import("/support/drives.mjs");
  const { rate, samples } = await import("/support/speakers.mjs");

  let hasHadNotice = false;
  setInterval(() => (hasHadNotice ||= notices() !== ""), 20);

  await press("Steady");
  const saved = await describeSavedWav();
  const thunder = await saveRecording();
  const drive = await setOff(thunder);
  await drive.reach(2);
  await press("V12");
  await drive.recordBy(3.6);
  const end = drive.soundTime() + 2;
  await drive.reach(end);
  expect(button("Pause") && !hasHadNotice, "The drive has stopped, or there has been a notice.");
  await pause();

  const v12 = await saveRecording();
  const [start] = expectBlends(drive, [thunder, v12], end);
  expectOnly(drive, v12, start + rate / 2, samples(end), "the V12");
  return saved;
}

const { flatOut, steady } = await runInPage(lacksNothing);
assert.equal(flatOut.name, "rolling-thunder.wav");
assert.deepEqual([steady.name, steady.size], ["rolling-thunder-steady-120.wav", 2_293_244]);

assert.deepEqual(await runInPage(lacksWebAudio), flatOut);
await runInPage(lacksClipboard);

let refusals = 0;
const isRecorder = (path) => path.includes("worker") && ++refusals;
assert.deepEqual(await runInPageWithout(isRecorder, lacksRecorder), steady);
assert.ok(refusals > 0, "The page never asked for the script that makes recordings.");
console.log("The page did all that it could without each of them.");
