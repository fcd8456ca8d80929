#!/usr/bin/env node
// Listens to a whole drive past on the built page, and compares it with the recording that's saved.
import { runInPage } from "./support/chromium.mjs";

async function listen() {
  const { button, expect, press, saveRecording, until } = await import("/support/controls.mjs");
  const { expectSafeLevel, listenFor, peak, placeIn, played, samples } = await import("/support/speakers.mjs");

  const recording = await saveRecording();
  await press("Drive past");
  await until("the drive begins", () => button("Pause"));
  await until("the drive ends", () => button("Drive past"));
  await listenFor(0.3);

  const level = expectSafeLevel();
  expect(level > 0.4, `The sound only reached ${level} of full scale.`);

  const firstLoud = (ear) => ear.findIndex((sample) => Math.abs(sample) > 0.3);
  const start = firstLoud(played[0]) - firstLoud(recording[0]);
  const after = (seconds) => start + samples(seconds);

  // The car passes after eight seconds.
  const [coming, going] = [5, 11].map((second) =>
    played.map((channel) => peak(channel.subarray(after(second), after(second + 1)))),
  );
  expect(coming[0] > 2 * coming[1], `The car doesn't come from the left: the peaks are ${coming}.`);
  expect(going[1] > 2 * going[0], `The car doesn't leave on the right: the peaks are ${going}.`);

  // This leaves out only the moments in which the speaker fades in and out.
  const place = placeIn(recording, after(0.3), after(12.7));
  expect(start + place === after(0.3), "What's played isn't the recording that's saved.");
  return `The whole drive was played as it's saved, and reached ${level.toFixed(3)} of full scale.`;
}

console.log(await runInPage(listen));
