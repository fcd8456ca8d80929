// Runs in the page, and checks what it says and plays when the live engine is slow to load, or fails to.
import { button, expect, press, saveRecording, says, sleep, until } from "./controls.mjs";
import { expectOnly, pause, setOff } from "./drives.mjs";
import { isHeard, listenFor, samples } from "./speakers.mjs";

export async function expectFailure() {
  await until("the live engine gives up", () => says("try again") || says("https"));
  expect(says("couldn't be loaded") && !says("https"), "The notice doesn't say that it couldn't be loaded.");
  await until("the button reads Run it live", () => button("Run it live"));
}

export async function expectLive() {
  await until("the engine is heard, or gives up", () => isHeard() || button("Run it live"));
  expect(button("Switch off"), "The live engine didn't run, though the server answers.");
  await until("no notice is waiting", () => !says("waiting"));
}

// Presses a button, and expects a notice of waiting after three seconds.
export async function expectWaiting(label) {
  const start = performance.now();
  await press(label);
  await until("a notice is waiting, or is late", () => says("waiting") || performance.now() - start > 4000);
  expect(says("The sound is waiting"), `4 s after ${label}, there's no notice.`);
  expect(performance.now() - start > 2800, `After ${label}, the notice came too soon.`);
}

export async function expectDrive() {
  await press("Steady");
  const recording = await saveRecording();
  const drive = await setOff(recording);
  await drive.reach(1);
  await pause();
  expectOnly(drive, recording, samples(0.3), samples(1), "the saved recording");
}

export async function expectSilence() {
  await sleep(0.5);
  await listenFor(0.5);
  expect(!isHeard(0.01, 0.25) && !says("waiting"), "After Switch off, there's a sound or a notice.");
}
