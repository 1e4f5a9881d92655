#!/usr/bin/env node
// A browser wipes its canvases when the graphics card is reset, as it may be after a sleep.
import assert from "node:assert/strict";
import { addMishaps } from "./helpers/mishaps.mjs";
import { withPage } from "./helpers/page.mjs";
import { beginVideo, smallVideo, videoError } from "./helpers/video.mjs";

await withPage(async page => {
  await page.prepare(addMishaps);
  await page.open(640);
  const whole = await page.run(async () => fingerprint(await showFrame(1)));
  await page.run(() => pens.forEach(wipe));
  assert.equal(await page.run(printOnScreen), whole, "a paused picture comes back by itself");

  // The page may have made new canvases after each wipe, so they're counted back from the newest.
  await page.open(640);
  const count = await page.run(() => pens.size);
  for (let back = 1; back < count; back++) {
    await page.run(back => wipe([...pens].at(-back)), back);
    assert.equal(await page.run(printAfterStep), whole, `with canvas ${back} of ${count} wiped`);
  }

  await beginVideo(page, smallVideo);
  await page.run(wipeWhileRecording);
  assert.deepEqual(await page.notices(), [videoError], "a video with blank frames isn't saved");
});

async function printOnScreen() {
  await nextDraw();
  return fingerprint(pixelsOf(document.querySelector("canvas")));
}

async function printAfterStep() {
  await showFrame(2);
  return fingerprint(await showFrame(1));
}

async function wipeWhileRecording() {
  await until(() => framesDone() > 0);
  pens.forEach(wipe);
  await until(() => framesDone() === undefined);
}
