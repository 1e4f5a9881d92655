#!/usr/bin/env node
// The saved video plays each of the page's frames once, in order, and so has no seam either.
import assert from "node:assert/strict";
import { withPage } from "./helpers/page.mjs";
import { bandOfCloud, gale, line } from "./helpers/paintings.mjs";
import { makeVideo, smallVideo } from "./helpers/video.mjs";

await withPage(async page => {
  // In a gale, one frame differs from the next by more than compression changes it.
  const mountain = { kind: "mountain", size: 60, points: line(600, 400, 700, 330) };
  await page.open(640, { ...gale([mountain]), cover: bandOfCloud(240, 480) });
  await makeVideo(page, smallVideo, { seconds: 8 });
  assert.equal(await page.run(watchVideo), 240, "the player decodes 240 frames");
  for (const { number, own, before, after } of await page.run(compareWithPage)) {
    assert.ok(
      own * 1.25 < Math.min(before, after),
      `frame ${number} is ${own} from the page's, and ${before} and ${after} from its neighbors`,
    );
  }
});

// Keeps what the player shows in each thirtieth of a second, and gives its count of frames.
async function watchVideo() {
  window.shown = [];
  function keep() {
    const frame = new VideoFrame(video);
    shown[Math.round(frame.timestamp * 30 / 1e6)] ??= pixelsOf(frame, 640, 360);
    frame.close();
    if (!video.ended) video.requestVideoFrameCallback(keep);
  }

  video.requestVideoFrameCallback(keep);
  const count = await playToEnd();

  // Seeking is slow, so it's only used for the frames that a busy machine has missed.
  for (let index = 0; index < 240; index++) {
    shown[index] ??= await jumpTo((index + 0.5) / 30);
  }

  return count;
}

// The neighbors of the last frame and the first are taken across the join.
async function compareWithPage() {
  const frames = [];
  let near = [null, await showFrame(240), await showFrame(1)];
  for (let number = 1; number <= 240; number++) {
    near = [near[1], near[2], await showFrame(number % 240 + 1)];
    const [before, own, after] = near.map(picture => distance(shown[number - 1], picture));
    frames.push({ number, own, before, after });
  }

  return frames;
}
