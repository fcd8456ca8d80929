// Runs in the page, and sets it up for checks that go from Rolling Thunder to other classics, in Steady.
import { press, recordingAfter, slide } from "./controls.mjs";

export async function recordClassics() {
  await press("Steady");
  return {
    v12: await recordingAfter(() => press("V12")),
    single: await recordingAfter(() => press("Single")),
    thunder: await recordingAfter(() => press("Cross-plane V8")),
  };
}

// Each check begins with Rolling Thunder, at the start of the tape.
export async function runFromThunder(checks) {
  for (const check of checks) {
    slide("Time", 0);
    await press("Cross-plane V8");
    await check();
  }
}
