#!/usr/bin/env node
// Has the server fail the built page, and then recover. Each case gets a page of its own.
import { runInPage } from "./support/chromium.mjs";

async function failsAndRecovers(fault) {
  const { press, untilRecorded } = await import("/support/controls.mjs");
  const { expectDrive, expectFailure, expectLive } = await import("/support/loading.mjs");
  const { setFault } = await import("/support/outside.mjs");

  await untilRecorded();
  await setFault(fault);
  await press("Run it live");
  await expectFailure();
  await setFault();
  await press("Run it live");
  await expectLive();
  await expectDrive();
}

async function hangsAndAnswers(isSwitchedOff) {
  const { press, untilRecorded } = await import("/support/controls.mjs");
  const { expectLive, expectSilence, expectWaiting } = await import("/support/loading.mjs");
  const { release, setFault } = await import("/support/outside.mjs");

  await untilRecorded();
  await setFault("hang");
  await expectWaiting("Run it live");
  if (isSwitchedOff) await press("Switch off");
  await setFault();
  await release();
  await (isSwitchedOff ? expectSilence() : expectLive());
}

async function hasNoHttps() {
  const { press, says, until } = await import("/support/controls.mjs");

  // This is what a page finds on plain http, when it's not on your own machine.
  Object.defineProperty(window, "isSecureContext", { value: false });
  delete BaseAudioContext.prototype.audioWorklet;
  await press("Run it live");
  await until("https is blamed", () => says("https") && !says("try again") && says("Run it live"));
}

for (const fault of ["drop", 404]) await runInPage(failsAndRecovers, fault);
for (const isSwitchedOff of [false, true]) await runInPage(hangsAndAnswers, isSwitchedOff);
await runInPage(hasNoHttps);
console.log("The page always said why it was silent.");
