#!/usr/bin/env node
// If the browser has no video encoder, or refuses the full screen, the page says so and carries on.
import assert from "node:assert/strict";
import { withPage } from "./helpers/page.mjs";
import { askForVideo, beginVideo, smallVideo, videoError } from "./helpers/video.mjs";

await withPage(async page => {
  await page.prepare(() => {
    delete window.VideoEncoder;
    Element.prototype.requestFullscreen = () => Promise.reject(new TypeError("Permissions check failed"));
  });

  async function expectNotice(notice) {
    await page.run(() => until(() => document.querySelector(".toast")));
    assert.deepEqual(await page.notices(), [notice]);
  }

  await page.load(640);
  await beginVideo(page, smallVideo, 24);
  await expectNotice(videoError);
  assert.equal(await page.run(() => document.querySelectorAll("dialog").length), 0);
  assert.ok(await page.run(isPlaying), "the loop plays on");
  assert.deepEqual(page.downloads(), []);
  assert.equal(await askForVideo(page, smallVideo), "8", "a video that wasn't saved doesn't set the length");

  await page.load(640);
  await page.click("Full screen");
  await expectNotice("This browser wouldn't fill the screen.");
});

async function isPlaying() {
  const [first, deadline] = [field("Frame").value, performance.now() + 30_000];
  await until(() => field("Frame").value !== first || performance.now() > deadline);
  return field("Frame").value !== first;
}
