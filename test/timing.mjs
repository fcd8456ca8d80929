#!/usr/bin/env node
// Finds where in the recording the built page's sound has got to, and compares that with its picture.
import { runInPage } from "./support/chromium.mjs";

async function watchAndListen() {
  const controls = await import("/support/controls.mjs");
  const { expect, nextFrame, press, saveRecording, shownTime, sleep, slide, until, untilRecorded } = controls;
  const { pause } = await import("/support/drives.mjs");
  const speakers = await import("/support/speakers.mjs");
  const { delays, listenFor, peak, placeIn, played, rate } = speakers;

  const report = [];

  // How far the picture is ahead of the audio clock. The median leaves out a frame that's held up.
  async function pictureLead() {
    const leads = [];
    while (leads.length < 9) {
      await nextFrame();
      const clock = speakers.context.currentTime;
      await sleep(0);
      leads.push(shownTime() - clock);
    }
    return leads.sort((a, b) => a - b)[4];
  }

  // The car has to go on from `from` seconds, no sooner than `act` sets it going, and with its sound.
  async function expectInTime(when, from, act) {
    const clockBefore = speakers.context?.currentTime ?? 0;
    await act();
    await until("the car moves", () => shownTime() > from + 0.2);
    const end = await listenFor(0.6);
    const start = end - rate / 10;
    const place = placeIn(recording, start, end);
    expect(peak(played[0].subarray(start, end)) > 0.001, `${when}, there's no sound.`);
    expect(place >= 0, `${when}, the sound is no part of the recording.`);

    const soundLead = (place - start) / rate;
    expect(place / rate > from, `${when}, the sound has gone back to ${place / rate} s.`);
    expect(clockBefore + soundLead < from + 0.02, `${when}, the sound has skipped to ${place / rate} s.`);

    const gap = Math.round(1000 * ((await pictureLead()) - soundLead + delays.secondsToEar));
    report.push(`${when}, the picture is ${gap} ms ahead of what's heard.`);
    expect(Math.abs(gap) < 80, report.at(-1));
  }

  async function blendInto(label) {
    await press(label);
    recording = await saveRecording();
    await untilRecorded();
    await listenFor(1);
  }

  const drive = () => press("Drive past");
  let recording = await saveRecording();

  delays.secondsToWake = 0.7;
  await expectInTime("At the start, on speakers that are slow to wake", 0, drive);
  await pause();
  await expectInTime("After a pause", shownTime(), drive);
  await expectInTime("After a move forward", 7, () => slide("Time", 70));
  await expectInTime("After a move back", 2, () => slide("Time", 20));

  await pause();
  slide("Time", 50);
  await expectInTime("After a move during a pause", 5, drive);

  await expectInTime("After the speakers stall", 3, async () => {
    slide("Time", 30);
    await listenFor(0.2);
    await speakers.context.suspend();
    await speakers.context.resume();
  });

  await expectInTime("After a change of engine", 1, async () => {
    slide("Time", 10);
    await blendInto("V12");
  });

  await press("Run it live");
  await listenFor(0.5);
  await expectInTime("After running live", 0, drive);

  await press("Steady");
  recording = await saveRecording();
  await press("Run it live");
  await listenFor(0.5);
  await expectInTime("In Steady, after running live", 0, drive);

  await expectInTime("After a change of run", 4, async () => {
    slide("Time", 40);
    await blendInto("Braking");
  });
  await expectInTime("Under braking", 9, () => slide("Time", 90));

  delays.secondsToEar = 0.3;
  await expectInTime("On headphones that lag", 4, () => slide("Time", 40));
  return report.join("\n");
}

console.log(await runInPage(watchAndListen));
