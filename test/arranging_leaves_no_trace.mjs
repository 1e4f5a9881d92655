#!/usr/bin/env node
// Every pixel of an arranged painting depends on how it now stands, and not on how it got there.
import assert from "node:assert/strict";
import { drag } from "./helpers/input.mjs";
import { withPage } from "./helpers/page.mjs";
import { pixel } from "./helpers/paintings.mjs";

await withPage(async page => {
  await page.open(640);
  const pass = await page.run(printsOnceSolved);
  await drag(page, "Arrange", [pixel(890, 250), pixel(1270, 250)]);
  assert.notDeepEqual(await page.run(printsOnceSolved), pass);
  await drag(page, "Arrange", [pixel(1270, 250), pixel(890, 250)]);
  assert.deepEqual(await page.run(printsOnceSolved), pass, "a mountain that's moved back is as it was");

  await drag(page, "Carve", [pixel(800, 300), pixel(540, 560)]);
  await drag(page, "Arrange", [pixel(890, 250), pixel(601, 433)]);
  await drag(page, "Crags", [pixel(500, 400), pixel(700, 480)]);
  await drag(page, "Carve", [pixel(600, 350), pixel(600, 520)]);
  await drag(page, "Arrange", [pixel(700, 480), pixel(723, 501)]);
  await page.click("Send to back");
  await drag(page, "Carve", [pixel(450, 500), pixel(800, 500)]);
  await drag(page, "Mountain", [pixel(300, 500), pixel(400, 420)]);
  await drag(page, "Arrange", [pixel(601, 300)]);
  const arranged = await page.run(printsOnceSolved);

  const isMarked = () => document.querySelector(".chosen.rock")?.checkVisibility() ?? false;
  assert.ok(await page.run(isMarked));
  const marked = await page.run(printOfStill);
  await page.run(() => { click("Full screen"); return until(() => document.fullscreenElement); });
  assert.ok(!await page.run(isMarked), "the full screen has no mark");
  await page.run(() => document.exitFullscreen());

  await page.open(640, await page.keptPainting());
  assert.deepEqual(await page.run(printsOnceSolved), arranged, "it's the same when it's drawn afresh");
  assert.equal(await page.run(printOfStill), marked, "a still has no mark");
});

// The clouds only play once the wind fits the rock.
async function printsOnceSolved() {
  await showFrame(1);
  click("Play");
  await until(() => !document.querySelector(".counter").textContent.startsWith("Frame 1 "));
  const prints = [];
  for (const number of [1, 80, 240]) prints.push(await fingerprint(await showFrame(number)));
  return prints;
}

async function printOfStill() {
  const offered = new Promise(resolve => {
    const createAddress = URL.createObjectURL;
    URL.createObjectURL = file => (resolve(file), createAddress(file));
  });
  click("Save");
  await nextDraw();
  click("This frame, 2560 × 1440");
  return fingerprint(pixelsOf(await createImageBitmap(await offered)));
}
