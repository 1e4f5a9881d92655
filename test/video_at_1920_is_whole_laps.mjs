#!/usr/bin/env node
// The larger video is the size that the menu says, and is whole laps of the page's picture.
import assert from "node:assert/strict";
import { withPage } from "./helpers/page.mjs";
import { bandOfCloud, gale } from "./helpers/paintings.mjs";
import { expectEveryFrame } from "./helpers/player.mjs";
import { largeVideo, makeVideo } from "./helpers/video.mjs";

await withPage(async page => {
  await page.open(1920, { ...gale(), cover: bandOfCloud(320, 400) });
  for (const [typed, seconds] of [[8, 8], [9, 16]]) {
    await makeVideo(page, largeVideo, { typed, seconds });
    await expectEveryFrame(page, seconds);
    const { own, other } = await page.run(compareLastFrame);
    assert.ok(own * 1.25 < other, `its last frame is ${own} from the page's, and ${other} from an earlier one`);
  }
});

// A player that's out of view stops drawing a few frames before the end, so this jumps there.
async function compareLastFrame() {
  const last = await jumpTo(video.duration - 0.02);
  return { own: distance(last, await showFrame(240)), other: distance(last, await showFrame(200)) };
}
