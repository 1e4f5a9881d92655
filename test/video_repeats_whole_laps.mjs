#!/usr/bin/env node
// A longer video is whole laps at the page's pace, and a player can jump about in it.
import { withPage } from "./helpers/page.mjs";
import { expectEveryFrame, expectFrameAt, loadVideo } from "./helpers/player.mjs";
import { makeVideo, smallVideo } from "./helpers/video.mjs";

// Each jump is a time in seconds, and the page's frame that belongs there.
const videos = [
  { typed: 30, seconds: 32, jumps: [[0, 1], [31.98, 240]] },
  { typed: 24, seconds: 24, jumps: [[10, 61], [0, 1], [7.98, 240], [8, 1], [23.98, 240]] },
  { typed: 120, seconds: 120, jumps: [[100, 121], [35, 91], [119.98, 240]] },
];

await withPage(async page => {
  for (const { typed, seconds, jumps } of videos) {
    await page.open(640);
    const { file } = await makeVideo(page, smallVideo, { typed, seconds });
    for (const [time, frame] of jumps) await expectFrameAt(page, time, frame, `at ${time} of ${seconds} seconds`);

    // A new player's count leaves out the frames that were decoded for the jumps.
    await loadVideo(page, file);
    await expectEveryFrame(page, seconds, { speed: 16 });
  }
});
