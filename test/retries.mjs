#!/usr/bin/env node
// Lets the built page's loads end badly in every way, and expects the next try to work.
import { runInPage } from "./support/chromium.mjs";

// However the earlier tries ended, and whether or not anyone was still waiting for them, a try works
// once the server answers.
async function triesAgain(history) {
  const { button, press, sleep, until, untilRecorded } = await import("/support/controls.mjs");
  const { expectDrive, expectLive } = await import("/support/loading.mjs");
  const { release, setFault } = await import("/support/outside.mjs");
  const { isHeard } = await import("/support/speakers.mjs");

  await press("Steady");
  await sleep(0.2);
  await untilRecorded();
  for (const { leave, ending } of history) {
    await setFault("hang");
    await press("Run it live");
    await sleep(0.3);
    if (leave) await press(leave);
    if (leave === "Drive past") await until("the drive is heard", isHeard);
    if (ending !== "hang") await setFault(ending).then(release);
    await sleep(0.3);
    await until("the try is over", () => button("Run it live"));
  }

  await setFault();
  await press("Run it live");
  await sleep(0.5);
  await expectLive();
  await expectDrive();

  // What has loaded once needs no server.
  await setFault("drop");
  await press("Run it live");
  await expectLive();
}

// The recording is made by a script that has to load too. Stopping it halfway makes it load afresh.
async function recorderHangs() {
  const { press, says, until, untilRecorded } = await import("/support/controls.mjs");
  const { expectWaiting } = await import("/support/loading.mjs");
  const { devTools, setFault } = await import("/support/outside.mjs");
  const { isHeard } = await import("/support/speakers.mjs");

  // Chromium's cache would have the second request wait 20 s for the first.
  await devTools("Network.enable");
  await devTools("Network.setCacheDisabled", { cacheDisabled: true });
  await untilRecorded();
  await setFault("hang");

  // The worker is never given this job, so it can't finish before it's stopped.
  let isAsked = false;
  const { postMessage } = Worker.prototype;
  Worker.prototype.postMessage = () => (isAsked = true);
  await press("V12");
  await until("the worker is asked", () => isAsked);
  Worker.prototype.postMessage = postMessage;

  await press("Steady");
  await expectWaiting("Drive past");
  await press("Pause");
  await until("a pause removes the notice", () => !says("waiting"));
  await setFault();
  await press("Drive past");
  await until("the drive is heard, with no notice", () => isHeard() && !says("waiting"));
}

// A try is waited for, or left by one of two buttons. Its request then fails, or is never answered.
const tries = ["Switch off", "Drive past"].flatMap((leave) => ["drop", "hang"].map((ending) => ({ leave, ending })));
const histories = [...tries.map((one) => [one]), [{ ending: 503 }, ...tries, { ending: "drop" }]];

for (const history of histories) await runInPage(triesAgain, history);
await runInPage(recorderHangs);
console.log("A later try always worked.");
