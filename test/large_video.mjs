#!/usr/bin/env node
// The larger video is the size that the menu says, and is one lap of the page's picture.
import assert from "node:assert/strict";
import { withPage } from "./page.mjs";
import { bandOfCloud, gale } from "./paintings.mjs";

await withPage(async page => {
  await page.open(1920, { ...gale(), cover: bandOfCloud(320, 400) });
  await page.run(() => beginVideo("Looping video, 1920 × 1080"));
  const file = await page.savedVideo();

  const about = await page.loadVideo(file);
  assert.deepEqual(about, { seconds: 8, width: 1920, height: 1080 });
  assert.equal(await page.run(() => playToEnd()), 240, "the player decodes 240 frames");
  const { own, other } = await page.run(compareLastFrame);
  assert.ok(own * 1.25 < other, `its last frame is ${own} from the page's, and ${other} from an earlier one`);
});

// A player that's out of view stops drawing a few frames before the end, so this jumps there.
async function compareLastFrame() {
  const last = await jumpTo(7.98);
  return { own: distance(last, await showFrame(240)), other: distance(last, await showFrame(200)) };
}
