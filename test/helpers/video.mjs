// Makes a video from the Save menu.
import assert from "node:assert/strict";
import { existsSync, renameSync } from "node:fs";
import { join } from "node:path";
import { setTimeout as sleep } from "node:timers/promises";
import { loadVideo } from "./player.mjs";

export const smallVideo = { label: "Looping video, 640 × 360", width: 640, height: 360 };
export const largeVideo = { label: "Looping video, 1920 × 1080", width: 1920, height: 1080 };
export const videoError = "This browser couldn't make the video.";

// Chooses one of those two from Save, and gives the length that's offered.
export function askForVideo(page, size) {
  return page.run(async label => {
    click("Save");
    await nextDraw();
    click(label);
    await until(() => field("Length"));
    return field("Length").value;
  }, size.label);
}

// Begins a video with the length that's `typed`, or else the one that's offered.
export async function beginVideo(page, size, typed) {
  await askForVideo(page, size);
  if (typed !== undefined) await page.run(typed => setField("Length", typed), typed);
  await page.click("Make the video");
}

export const waitForFrames = (page, count) => page.run(count => until(() => framesDone() >= count), count);

export async function cancelVideo(page) {
  await page.click("Cancel");
  await page.run(() => until(() => framesDone() === undefined));
}

// Makes a whole video, and leaves it in the player. The page and the player both have to say that it's
// `seconds` long. Gives its path, and how many seconds it took to make.
export async function makeVideo(page, size, { typed, seconds }) {
  const start = performance.now();
  await beginVideo(page, size, typed);
  await waitForFrames(page, 0);
  assert.ok((await page.run(() => document.body.innerText)).includes(`It will be ${seconds} seconds long.`));
  const file = await savedVideo(page);
  const took = (performance.now() - start) / 1000;
  assert.deepEqual(await loadVideo(page, file), { seconds, width: size.width, height: size.height });
  return { file, took };
}

let videoCount = 0;

// Waits for the page to save a video, and gives its path. It's moved, to leave its name to the next.
async function savedVideo(page) {
  const [saved, kept] = ["wind-through-the-pass.webm", `${++videoCount}.webm`].map(it => join(page.folder, it));
  while (!existsSync(saved)) await sleep(100, null, { ref: false });
  renameSync(saved, kept);
  return kept;
}
