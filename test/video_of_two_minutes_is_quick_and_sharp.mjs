#!/usr/bin/env node
// At 1920 by 1080, two minutes take at most twice as long to make as eight seconds, and look as good.
import assert from "node:assert/strict";
import { statSync } from "node:fs";
import { withPage } from "./helpers/page.mjs";
import { largeVideo, makeVideo } from "./helpers/video.mjs";

await withPage(async page => {
  await page.open(1920);

  // `time` is a moment of the video at which the page's frame 121 belongs.
  async function make(seconds, time) {
    const { file, took } = await makeVideo(page, largeVideo, { typed: seconds, seconds });
    const error = await page.run(async time => distance(await jumpTo(time), await showFrame(121)), time);
    console.log(`${seconds} seconds: made in ${took.toFixed(1)} s, ${statSync(file).size} bytes, error ${error}`);
    return { took, error };
  }

  const [short, long] = [await make(8, 4), await make(120, 100)];
  assert.ok(long.took <= 2 * short.took, "two minutes take no more than twice as long");
  assert.ok(long.error <= short.error, "two minutes are as near to the page's picture");
});
