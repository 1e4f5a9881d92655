#!/usr/bin/env node
// A canceled video leaves nothing in the next, and a length goes up to a whole number of laps.
import assert from "node:assert/strict";
import { addRationedEncoder, raiseRation, rationFrames, waitForStall } from "./helpers/encoder.mjs";
import { withPage } from "./helpers/page.mjs";
import { expectEveryFrame, expectFrameAt } from "./helpers/player.mjs";
import { beginVideo, cancelVideo, makeVideo, smallVideo } from "./helpers/video.mjs";

await withPage(async page => {
  await page.prepare(addRationedEncoder);
  await page.open(640);
  await rationFrames(page, 40);
  await beginVideo(page, smallVideo, 64);
  await waitForStall(page);
  await cancelVideo(page);
  await raiseRation(page, 240);

  for (const [typed, seconds] of [[16, 16], [13, 16]]) {
    assert.deepEqual(page.downloads(), []);
    await makeVideo(page, smallVideo, { typed, seconds });
    await expectEveryFrame(page, seconds, { speed: 4 });
    await expectFrameAt(page, seconds - 0.02, 240, `at the end, for a length of ${typed}`);
  }
});
