#!/usr/bin/env node
// A canceled video leaves nothing in the next, and a length goes up to a whole number of laps.
import assert from "node:assert/strict";
import { rationFrames, smallVideo, startVideo } from "./helpers/encoder.mjs";
import { withPage } from "./helpers/page.mjs";
import { loadVideo } from "./helpers/player.mjs";
import { savedVideo } from "./helpers/video.mjs";

await withPage(async page => {
  await page.prepare(rationFrames);
  await page.open(640);
  await startVideo(page, smallVideo, 40, 64);
  await page.run(() => until(() => framesDone() === 40));
  await page.run(() => { click("Cancel"); return until(() => framesDone() === undefined); });
  await page.run(() => { allowance.frames = 240; });

  for (const [typed, seconds] of [[16, 16], [13, 16]]) {
    assert.deepEqual(page.downloads(), []);
    await startVideo(page, smallVideo, 240, typed);
    assert.deepEqual(await loadVideo(page, await savedVideo(page)), { seconds, width: 640, height: 360 });
    assert.equal(await page.run(() => playToEnd(4)), seconds * 30, "the player decodes every frame");
    const shown = await page.run(async () => nearestFrame(await jumpTo(video.duration - 0.02), 240));
    assert.equal(shown, 240, `at the end, for a length of ${typed}`);
  }
});
