#!/usr/bin/env node
// A video whose encoder stops answering is given up, by the real clock, and the next is saved whole.
import assert from "node:assert/strict";
import { rationFrames, smallVideo, startVideo, videoError } from "./helpers/encoder.mjs";
import { withPage } from "./helpers/page.mjs";
import { loadVideo } from "./helpers/player.mjs";
import { savedVideo } from "./helpers/video.mjs";

await withPage(async page => {
  await page.prepare(rationFrames);
  await page.open(640);
  await startVideo(page, smallVideo, 40);
  const seconds = await page.run(timeTheStall);
  assert.ok(19 < seconds && seconds < 30, `the dialog closes 20 seconds after frame 40, not ${seconds}`);
  assert.equal((await page.run(() => document.body.innerText)).split(videoError).length - 1, 1);
  assert.deepEqual(page.downloads(), []);

  await startVideo(page, smallVideo, 240);
  const file = await savedVideo(page);
  assert.deepEqual(await loadVideo(page, file), { seconds: 8, width: 640, height: 360 });
  assert.equal(await page.run(() => playToEnd()), 240, "the player decodes 240 frames");
});

async function timeTheStall() {
  await until(() => framesDone() === 40);
  const start = performance.now();
  const seconds = () => (performance.now() - start) / 1000;
  await until(() => framesDone() === undefined || seconds() > 30);
  return seconds();
}
