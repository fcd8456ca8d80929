// Runs in the page, and touches it as a finger does on a phone.
import { devTools } from "./outside.mjs";

export const sleep = (seconds) => new Promise((resolve) => setTimeout(resolve, 1000 * seconds));

export async function becomePhone() {
  await devTools("Emulation.setDeviceMetricsOverride", { width: 375, height: 740, deviceScaleFactor: 1, mobile: true });
  await devTools("Emulation.setTouchEmulationEnabled", { enabled: true });
}

// Scrolls an element to the middle of the screen, and gives the point that's so far along it.
export async function pointOn(element, share) {
  element.scrollIntoView({ block: "center", behavior: "instant" });
  await sleep(0.1);
  const { x, y, width, height } = element.getBoundingClientRect();
  return { x: x + share * width, y: y + height / 2 };
}

// Puts a finger down, moves it through points that are so far from there, and lifts it. If it doesn't
// rest before that, it flings the page.
export async function touch({ x, y }, path = [], secondsAtRest = 0.15) {
  const send = (type, ...touchPoints) => devTools("Input.dispatchTouchEvent", { type, touchPoints });
  await send("touchStart", { x, y });
  for (const [right, down] of path) await send("touchMove", { x: x + right, y: y + down });
  await sleep(secondsAtRest);
  await send("touchEnd");
}

export const straight = (right, down, moves = 8) =>
  Array.from({ length: moves }, (_, at) => [(right * (at + 1)) / moves, (down * (at + 1)) / moves]);
