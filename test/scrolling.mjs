#!/usr/bin/env node
// Scrolls the built page with a finger, on the real clock, and listens for any change.
import { runInPage } from "./support/chromium.mjs";

async function scrollAndListen() {
  const { button, expect, field, press, saveRecording, shownTime, until } = await import("/support/controls.mjs");
  const { expectOnly, setOff } = await import("/support/drives.mjs");
  const { becomePhone, fling, joinScroll, pointOn, straight, touch } = await import("/support/fingers.mjs");
  const { isHeard, listenFor, samples } = await import("/support/speakers.mjs");

  async function swipeUp(label) {
    const point = await pointOn(field(label), 0.6);
    const top = scrollY;
    await touch(point, straight(0, -120));
    expect(scrollY > top, `A swipe on ${label} didn't scroll the page.`);
  }

  await becomePhone();
  const recording = await saveRecording();

  // The car is too far off to be heard at first.
  const drive = await setOff(recording, 0, async () => {
    await press("Drive past");
    await until("the car is at 1 s", () => shownTime() > 1);
  });
  await swipeUp("Time");
  const end = drive.soundTime() + 0.5;
  await drive.reach(end);
  expectOnly(drive, recording, samples(0.3), samples(end), "the recording, after a swipe on the tape");
  expect(Math.abs(shownTime() - drive.soundTime()) < 1, `A swipe took the car to ${shownTime()} s.`);

  await press("Run it live");
  await swipeUp("Time");
  expect(button("Switch off"), "A swipe on the tape switched the engine off.");
  await swipeUp("Pedal");
  expect(field("Pedal").value === "15", `A swipe took the pedal to ${field("Pedal").value}%.`);
  await listenFor(0.5);
  expect(isHeard(0.01, 0.25), "The live engine is silent after a swipe.");

  await press("Switch off");
  await press("V12");
  await press("Pipes");
  await until("the pipes are shown", () => field("Header 1"));
  const engine = localStorage.engine;
  const second = await pointOn(field("Header 1"), 0.6);
  await joinScroll({ x: 5, y: second.y }, second);
  expect(localStorage.engine === engine, "A second finger that joined a scroll changed the engine.");

  // A finger may come too late to stop a fling, or land between two sliders, and then it tries again.
  let hasStoppedFling = false;
  const watch = (event) => (hasStoppedFling = event.target.type === "range" && !event.cancelable);
  document.addEventListener("touchstart", watch, { passive: false });
  for (let tries = 0; !hasStoppedFling; tries++) {
    expect(tries < 30, "No finger ever stopped a fling on a slider.");
    const before = localStorage.engine;
    const point = await pointOn(field("Header 1"), 0.3 + tries / 50);
    await fling({ x: 5, y: point.y });
    await touch(point);
    expect(!hasStoppedFling || localStorage.engine === before, "A finger that stopped a fling changed the engine.");
  }

  return "Scrolling changed nothing.";
}

console.log(await runInPage(scrollAndListen));
