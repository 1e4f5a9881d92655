#!/usr/bin/env node
// A browser wipes its canvases when the graphics card is reset, as it may be after a sleep.
import assert from "node:assert/strict";
import { withPage } from "./page.mjs";

await withPage(async page => {
  await page.open(640);
  const whole = await page.run(async () => fingerprint(await showFrame(1)));
  await page.run(() => pens.forEach(wipe));
  assert.equal(await page.run(printOnScreen), whole, "a paused picture comes back by itself");
});

async function printOnScreen() {
  await nextDraw();
  return fingerprint(pixelsOf(document.querySelector("canvas")));
}
