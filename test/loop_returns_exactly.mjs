#!/usr/bin/env node
// The loop returns exactly to its first frame, in every pixel, and has no seam.
import assert from "node:assert/strict";
import { withPage } from "./helpers/page.mjs";

await withPage(async page => {
  await page.open(640);
  const { prints, steps } = await page.run(stepThroughLap);
  assert.equal(new Set(prints).size, 240, "no two frames of a lap are the same");

  const [join, ...others] = steps;
  const [least, most] = [Math.min(...others), Math.max(...others)];
  assert.ok(least * 0.95 < join && join < most * 1.05, `the join, ${join}, is like any other step`);
  assert.ok(most < least * 1.5, `the steps are even, from ${least} to ${most}`);

  const played = await page.run(playLaps, 2);
  for (const { number, print } of played) {
    assert.equal(print, prints[number - 1], `frame ${number} is the same on every lap`);
  }
});

// Gives each frame's fingerprint, and how far it is from the frame before it.
async function stepThroughLap() {
  const prints = [], steps = [];
  let before = await showFrame(240);
  for (let number = 1; number <= 240; number++) {
    const picture = await showFrame(number);
    prints.push(await fingerprint(picture));
    steps.push(distance(before, picture));
    before = picture;
  }

  return { prints, steps };
}

// Plays from the first frame, and notes what's shown. A busy machine may skip some frames.
async function playLaps(count) {
  const played = [];
  await showFrame(1);
  click("Play");
  for (let laps = 0, last = 1; laps < count;) {
    await nextDraw();
    await new Promise(setTimeout);
    const number = Number(document.querySelector(".counter").textContent.split(" ")[1]);
    played.push({ number, print: await fingerprint(pixelsOf(document.querySelector("canvas"))) });
    if (number < last) laps++;
    last = number;
  }

  return played;
}
