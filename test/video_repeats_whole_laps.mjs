#!/usr/bin/env node
// A longer video is whole laps at the page's pace, and a player can jump about in it.
import assert from "node:assert/strict";
import { smallVideo } from "./helpers/encoder.mjs";
import { withPage } from "./helpers/page.mjs";
import { loadVideo } from "./helpers/player.mjs";
import { beginVideo, savedVideo } from "./helpers/video.mjs";

// Each jump is a time in seconds, and the page's frame that belongs there.
const videos = [
  { typed: 30, seconds: 32, jumps: [[0, 1], [31.98, 240]] },
  { typed: 24, seconds: 24, jumps: [[10, 61], [0, 1], [7.98, 240], [8, 1], [23.98, 240]] },
  { typed: 120, seconds: 120, jumps: [[100, 121], [35, 91], [119.98, 240]] },
];

await withPage(async page => {
  for (const { typed, seconds, jumps } of videos) {
    await page.open(640);
    await beginVideo(page, smallVideo, typed);
    await page.run(() => until(() => document.querySelector("progress")));
    const said = await page.run(() => document.body.innerText);
    const file = await savedVideo(page);
    assert.deepEqual(await loadVideo(page, file), { seconds, width: 640, height: 360 });
    assert.ok(said.includes(`It will be ${seconds} seconds long.`));
    for (const [time, frame] of jumps) {
      const shown = await page.run(async (time, frame) => nearestFrame(await jumpTo(time), frame), time, frame);
      assert.equal(shown, frame, `at ${time} of ${seconds} seconds`);
    }

    // A new player's count leaves out the frames that were decoded for the jumps.
    await loadVideo(page, file);
    assert.equal(await page.run(() => playToEnd(16)), seconds * 30, "the player decodes every frame");
  }
});
