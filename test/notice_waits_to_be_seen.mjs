#!/usr/bin/env node
// Whatever keeps a notice from being seen, it's still there a while after it can be.
import assert from "node:assert/strict";
import { setTimeout as sleep } from "node:timers/promises";
import { pressKey } from "./helpers/input.mjs";
import { addMishaps } from "./helpers/mishaps.mjs";
import { withPage } from "./helpers/page.mjs";
import { beginVideo, largeVideo, videoError, waitForFrames } from "./helpers/video.mjs";

const interrupted = "That stroke was interrupted, so it painted nothing.";

await withPage(async page => {
  await page.prepare(addMishaps);
  const unsaid = [];
  async function expectNotice(notice, name, steps, delay = 4000) {
    await page.open(640);
    await steps();
    await sleep(delay);
    if ((await page.notices()).join() !== notice) unsaid.push(name);
    assert.equal(await page.keptPainting(), null, `the painting is untouched by ${name}`);
    assert.deepEqual(page.downloads(), []);
  }

  async function beginStroke() {
    await page.run(() => document.querySelector(".surface").focus());
    for (const key of ["Enter", ...Array(10).fill("ArrowLeft")]) await pressKey(page, key);
  }

  await expectNotice(interrupted, "another tab", async () => {
    await beginStroke();
    await page.whileAway(() => sleep(10_000));
  });

  await expectNotice(videoError, "a video in a hidden tab", async () => {
    await beginVideo(page, largeVideo);
    await waitForFrames(page, 1);
    await page.whileAway(async () => {
      await page.run(() => pens.forEach(wipe));
      await sleep(15_000);
    });
  });

  // Headless Chromium has no other window to give the focus to, so this sends the events.
  await expectNotice(interrupted, "another window", async () => {
    await beginStroke();
    await page.run(() => {
      document.hasFocus = () => false;
      for (const target of [document.activeElement, window]) target.dispatchEvent(new FocusEvent("blur"));
    });
    await sleep(2000);
  });

  await expectNotice(interrupted, "the Full screen button", async () => {
    await beginStroke();
    await page.run(() => document.querySelector("[aria-label='Full screen']").focus());
    await page.click("Full screen");
    await sleep(2000);
    await page.run(() => document.exitFullscreen());
  });

  // Drawing a very full painting again takes as long.
  await expectNotice(interrupted, "a slow drawing", async () => {
    await beginStroke();
    await page.run(async () => {
      await nextDraw();
      const pen = document.querySelector("canvas").getContext("2d");
      pen.drawImage = () => { delete pen.drawImage; spin(6000); };
      document.activeElement.blur();
      await nextDraw();
    });
  }, 1000);

  assert.deepEqual(unsaid, []);
});
