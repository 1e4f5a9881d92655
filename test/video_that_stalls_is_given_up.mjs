#!/usr/bin/env node
// A video whose encoder stops answering is given up, by the real clock, and the next is saved whole.
import assert from "node:assert/strict";
import { addRationedEncoder, rationFrames } from "./helpers/encoder.mjs";
import { withPage } from "./helpers/page.mjs";
import { expectEveryFrame } from "./helpers/player.mjs";
import { beginVideo, makeVideo, smallVideo, videoError } from "./helpers/video.mjs";

await withPage(async page => {
  await page.prepare(addRationedEncoder);
  await page.open(640);
  await rationFrames(page, 40);
  await beginVideo(page, smallVideo);
  const seconds = await page.run(timeTheStall);
  assert.ok(19 < seconds && seconds < 30, `the dialog closes 20 seconds after frame 40, not ${seconds}`);
  assert.deepEqual(await page.notices(), [videoError]);
  assert.deepEqual(page.downloads(), []);

  await rationFrames(page, 240);
  await makeVideo(page, smallVideo, { seconds: 8 });
  await expectEveryFrame(page, 8);
});

async function timeTheStall() {
  await until(() => framesDone() === 40);
  const start = performance.now();
  const seconds = () => (performance.now() - start) / 1000;
  await until(() => framesDone() === undefined || seconds() > 30);
  return seconds();
}
