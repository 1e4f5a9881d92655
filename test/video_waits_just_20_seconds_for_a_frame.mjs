#!/usr/bin/env node
// A video is given up just when it has gained no frame for 20 seconds, in view and with the wind
// solved. The page's clock is put forward, so that many waits can be tried.
import assert from "node:assert/strict";
import { addRationedEncoder, raiseRation, rationFrames, waitForStall } from "./helpers/encoder.mjs";
import { withPage } from "./helpers/page.mjs";
import { beginVideo, cancelVideo, smallVideo, videoError, waitForFrames } from "./helpers/video.mjs";

await withPage(async page => {
  await page.prepare(addRationedEncoder);
  await page.prepare(addClockAndHolds);

  async function stallAfter(frames, seconds = 8) {
    await rationFrames(page, frames);
    await beginVideo(page, smallVideo, seconds);
    await waitForStall(page);
  }

  async function expectPatience(seconds, why) {
    await page.run(seconds => skip(seconds), seconds);
    assert.notEqual(await page.run(() => framesDone()), undefined, `it goes on ${why}`);
  }

  async function expectGivingUp(why) {
    await expectPatience(19, `for 19 seconds ${why}`);
    await page.run(() => skip(1));
    assert.equal(await page.run(() => framesDone()), undefined, `it's given up 20 seconds ${why}`);
    assert.deepEqual(await page.notices(), [videoError]);
    assert.deepEqual(page.downloads(), []);
  }

  for (const [frames, seconds] of [[0, 8], [1, 8], [239, 8], [1, 120]]) {
    await page.open(640);
    await stallAfter(frames, seconds);
    await expectGivingUp(`after frame ${frames} of a video of ${seconds} seconds`);
  }

  await page.open(640);
  await stallAfter(0);
  for (let frame = 1; frame <= 10; frame++) {
    await expectPatience(19, "while it's slowly advancing");
    await raiseRation(page, frame);
    await waitForStall(page);
  }

  await page.run(() => setVisibility("hidden"));
  await expectPatience(600, "while the page is hidden");
  await page.run(() => setVisibility("visible"));
  await expectGivingUp("after the page is shown again");

  await page.open(640);
  await stallAfter(0);
  await expectPatience(19, "until it's canceled");
  await cancelVideo(page);
  await page.run(() => holdWorkers());
  await rationFrames(page, 1);
  await beginVideo(page, smallVideo);
  await waitForFrames(page, 0);
  await expectPatience(600, "while the wind is being solved");
  await page.run(() => releaseWorkers());
  await waitForStall(page);
  await expectGivingUp("after the wind is solved");
});

// This runs in the page.
function addClockAndHolds() {
  const [realNow, realSet, realClear] = [performance.now.bind(performance), setTimeout, clearTimeout];
  const timers = new Map();
  let skipped = 0;
  performance.now = () => realNow() + skipped;
  window.clearTimeout = id => { timers.delete(id); realClear(id); };
  window.setTimeout = (work, delay = 0) => {
    const fire = () => { clearTimeout(id); work(); };

    // A long timer goes only by `skip`, so that a busy machine gives the same answers.
    const id = realSet(fire, delay < 10_000 ? delay : 1e9);
    timers.set(id, { due: skipped + delay, fire });
    return id;
  };

  window.skip = async seconds => {
    await nextDraw();
    skipped += seconds * 1000;
    for (const { due, fire } of timers.values()) if (due <= skipped) fire();
    await nextDraw();
  };

  window.setVisibility = state => {
    for (const [name, value] of [["visibilityState", state], ["hidden", state === "hidden"]]) {
      Object.defineProperty(document, name, { value, configurable: true });
    }

    document.dispatchEvent(new Event("visibilitychange", { bubbles: true }));
  };

  // The wind is solved in a worker.
  window.holdWorkers = () => {
    const post = Worker.prototype.postMessage;
    const released = new Promise(resolve => { window.releaseWorkers = resolve; });
    Worker.prototype.postMessage = function (...message) { released.then(() => post.apply(this, message)); };
  };
}
