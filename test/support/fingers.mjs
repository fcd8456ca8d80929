// Runs in the page, and touches it as a finger does on a phone.
import { sleep } from "./controls.mjs";
import { devTools } from "./outside.mjs";

export async function becomePhone() {
  await devTools("Emulation.setDeviceMetricsOverride", { width: 375, height: 740, deviceScaleFactor: 1, mobile: true });
  await devTools("Emulation.setTouchEmulationEnabled", { enabled: true });
}

// Scrolls an element to the middle of the screen, and gives the point that's so far along it.
export async function pointOn(element, share) {
  element.scrollIntoView({ block: "center", behavior: "instant" });
  await sleep(0.1);
  const { x, y, width, height } = element.getBoundingClientRect();
  return { x: x + share * width, y: y + height / 2 };
}

const send = (type, touchPoints, timestamp) => devTools("Input.dispatchTouchEvent", { type, touchPoints, timestamp });

// Puts a finger down, moves it through points that are so far from there, rests it and lifts it.
export async function touch({ x, y }, path = []) {
  await send("touchStart", [{ x, y }]);
  for (const [right, down] of path) await send("touchMove", [{ x: x + right, y: y + down }]);
  await sleep(0.15);
  await send("touchEnd", []);
}

// Flicks a finger up, so that the page goes on moving. Its speed doesn't depend on the machine's.
export async function fling({ x, y }) {
  const start = Date.now() / 1000;
  await send("touchStart", [{ x, y }], start);
  for (const move of [1, 2, 3]) await send("touchMove", [{ x, y: y - 30 * move }], start + 0.016 * move);
  await send("touchEnd", [], start + 0.05);
}

// Scrolls the page a little with one finger and back, and then puts a second down.
export async function joinScroll(first, second) {
  const raised = (pixels) => ({ x: first.x, y: first.y - pixels, id: 0 });
  await send("touchStart", [raised(0)]);
  for (const pixels of [30, 15]) await send("touchMove", [raised(pixels)]);
  await sleep(0.15);
  await send("touchStart", [raised(15), { ...second, id: 1 }]);
  await send("touchEnd", []);
}

export const straight = (right, down, moves = 8) =>
  Array.from({ length: moves }, (_, at) => [(right * (at + 1)) / moves, (down * (at + 1)) / moves]);
