// Runs in the page, works its controls, and reads what it shows.

export function expect(isSo, complaint) {
  if (!isSo) throw new Error(complaint);
}

export const sleep = (seconds) => new Promise((resolve) => setTimeout(resolve, 1000 * seconds));
export const nextFrame = () => new Promise(requestAnimationFrame);

export async function until(what, isSo, seconds = 60) {
  const start = performance.now();
  while (!isSo()) {
    expect(performance.now() - start < 1000 * seconds, `It never happened that ${what}.`);
    await sleep(0.02);
  }
}

export const says = (words) => document.body.innerText.includes(words);
export const notices = () => [...document.querySelectorAll("[data-kind], .alert")].map((it) => it.textContent).join();
export const shownTime = () => (13 * parseFloat(document.querySelector(".playhead").style.left)) / 100;
export const isRecorded = () => document.querySelector(".loudness");
export const untilRecorded = () => until("the recording is ready", isRecorded);

export const field = (label) => document.querySelector(`[aria-label="${label}"]`);
export const button = (label) =>
  [...document.querySelectorAll("button")].find((it) => it.textContent.trim() === label);

export async function press(label) {
  await until(`"${label}" is shown`, () => button(label));
  button(label).click();
}

export function slide(label, value) {
  const slider = field(label);
  slider.value = value;
  slider.dispatchEvent(new Event("input", { bubbles: true }));
}

export function choose(id, value) {
  const list = document.getElementById(id);
  list.value = value;
  list.dispatchEvent(new Event("change", { bubbles: true }));
}

async function saveWav() {
  let file, name;
  const { createObjectURL } = URL;
  URL.createObjectURL = (blob) => createObjectURL((file = blob));
  HTMLAnchorElement.prototype.click = function () {
    name = this.download;
  };
  await press("Save recording");
  await until("the recording is saved", () => name);
  URL.createObjectURL = createObjectURL;
  delete HTMLAnchorElement.prototype.click;
  return { name, bytes: await file.arrayBuffer() };
}

// Saves the recording, and gives what's needed to compare it with another page's.
export async function describeSavedWav() {
  const { name, bytes } = await saveWav();
  return { name, size: bytes.byteLength, hash: new Uint8Array(await crypto.subtle.digest("SHA-256", bytes)).join() };
}

// Saves the recording, and gives the WAV's left and right channels, where full scale is 1.
export async function saveRecording() {
  const headerBytes = 44;
  const samples = new Int16Array((await saveWav()).bytes, headerBytes);
  return [0, 1].map((channel) =>
    Float32Array.from({ length: samples.length / 2 }, (_, at) => samples[2 * at + channel] / 32_768),
  );
}

export async function recordingAfter(change) {
  await change();
  return saveRecording();
}
