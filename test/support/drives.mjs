// Runs in the page, drives past, and works out which recordings the speakers were sent, and when.
import { button, expect, isRecorded, nextFrame, press, shownTime, until, untilRecorded } from "./controls.mjs";
import { context, isHeard, listenFor, placeIn, played, rate, samples } from "./speakers.mjs";

const blendLength = rate / 2;

// Rounding can move a blended sample by about one step of the WAV.
const step = 1 / 32_768;

// Lets `act` set the car going from `from` seconds, and expects this recording to be what's played.
export async function setOff(recording, from = 0, act = () => press("Drive past")) {
  await act();
  await until("the car moves", () => shownTime() > from + 0.4);
  const end = await listenFor(0);
  const place = placeIn(recording, end - rate / 10, end);
  expect(place >= 0, `From ${from} s, the sound isn't the recording that was chosen.`);

  // This is when the recording's first sample was played, or would have been.
  const origin = end - rate / 10 - place;
  const soundTime = () => context.currentTime - origin / rate;
  return {
    // What's been played so far, lined up with the recording.
    get heard() {
      return played.map((ear) => Float32Array.from({ length: 15 * rate }, (_, at) => ear[origin + at] ?? 0));
    },

    soundTime,
    reach: (seconds) => listenFor(seconds - soundTime()),

    // A recording takes about half a second to make, but several on a machine that's busy with other
    // scripts. If it's not ready by this time, the speakers wait for it.
    async recordBy(seconds) {
      // The page may still be showing the last recording.
      await nextFrame();
      await until("the recording is ready, or due", () => isRecorded() || soundTime() > seconds);
      if (!isRecorded()) await holdUntilRecorded();
    },
  };
}

// Holds the speakers while a change is made and recorded, so that its blend comes at this moment of the drive.
export async function holdUntilRecorded(change = () => {}) {
  await context.suspend();
  await change();

  // The page may still be showing the last recording.
  await nextFrame();
  await untilRecorded();
  await context.resume();
}

export async function pause() {
  await press("Pause");
  await until("the drive pauses", () => !button("Pause"));
  await listenFor(0.5);
  expect(!isHeard(0.0001, 0.3), "A pause isn't silent.");
}

// The first sample from `from` to `to` at which two sounds differ, or else -1.
export function firstDifference(heard, expected, from, to, tolerance = step / 2) {
  for (let at = from; at < to; at++) {
    if (heard.some((ear, side) => !(Math.abs(ear[at] - expected[side][at]) < tolerance))) return at;
  }
  return -1;
}

function blended(leaving, coming, elapsed) {
  const angle = (Math.PI / 2) * Math.min(Math.max(elapsed / blendLength, 0), 1);
  return leaving * Math.cos(angle) + coming * Math.sin(angle);
}

// Expects every sample from 0.3 s to `end` seconds to be the first recording, blending into each of
// the others in turn. That leaves no room for a gap or a click. It gives each blend's start.
export function expectBlends({ heard }, [first, ...others], end) {
  let expected = first;
  const nextChange = () => firstDifference(heard, expected, samples(0.3), samples(end), 1.5 * step);
  const starts = others.map((next) => {
    const noticed = nextChange();
    expect(noticed >= 0, "A blend never came.");

    // A blend begins too gently to be noticed at once.
    const misfit = (start) => {
      let sum = 0;
      for (let at = noticed; at < noticed + rate / 10; at++) {
        sum += (heard[0][at] - blended(expected[0][at], next[0][at], at - start)) ** 2;
      }
      return sum;
    };
    const misfits = Array.from({ length: 1000 }, (_, back) => misfit(noticed - back));
    const start = noticed - misfits.indexOf(Math.min(...misfits));
    expected = expected.map((ear, side) => ear.map((sample, at) => blended(sample, next[side][at], at - start)));
    return start;
  });

  const stray = nextChange();
  expect(stray < 0, `At ${stray / rate} s, the sound is neither a recording nor a blend.`);
  return starts;
}

export function expectOnly({ heard }, recording, from, to, what) {
  const stray = firstDifference(heard, recording, from, to);
  expect(stray < 0, `At ${stray / rate} s, the sound isn't ${what}.`);
}

// Expects the strongest note within a tenth of `hertz`, around a time, to be within 1% of it.
export function expectFirings({ heard }, seconds, hertz) {
  const stretch = heard[0].subarray(samples(seconds - 0.1), samples(seconds + 0.1));
  const strength = (note) =>
    Math.hypot(
      ...[Math.cos, Math.sin].map((wave) =>
        stretch.reduce((sum, sample, at) => sum + sample * wave((2 * Math.PI * note * at) / rate), 0),
      ),
    );
  const notes = Array.from({ length: hertz / 5 }, (_, at) => Math.round(0.9 * hertz) + at);
  const strengths = notes.map(strength);
  const found = notes[strengths.indexOf(Math.max(...strengths))];
  expect(Math.abs(found / hertz - 1) < 0.01, `At ${seconds} s there are ${found} firings a second, not ${hertz}.`);
}
