#!/usr/bin/env node
// Every pixel of an arranged painting depends on how it now stands, and not on how it got there.
import assert from "node:assert/strict";
import { withPage } from "./helpers/page.mjs";

await withPage(async page => {
  async function drag(tool, from, to = from) {
    await page.run(tool => click(tool), tool);
    await page.mouse("mousePressed", ...from);
    await page.mouse("mouseMoved", ...to);
    await page.mouse("mouseReleased", ...to);
  }

  await page.open(640);
  const pass = await page.run(printsOnceSolved);
  await drag("Arrange", [890, 250], [1270, 250]);
  assert.notDeepEqual(await page.run(printsOnceSolved), pass);
  await drag("Arrange", [1270, 250], [890, 250]);
  assert.deepEqual(await page.run(printsOnceSolved), pass, "a mountain that's moved back is as it was");

  await drag("Carve", [800, 300], [540, 560]);
  await drag("Arrange", [890, 250], [601, 433]);
  await drag("Crags", [500, 400], [700, 480]);
  await drag("Carve", [600, 350], [600, 520]);
  await drag("Arrange", [700, 480], [723, 501]);
  await page.run(() => click("Send to back"));
  await drag("Carve", [450, 500], [800, 500]);
  await drag("Mountain", [300, 500], [400, 420]);
  await drag("Arrange", [601, 300]);
  const arranged = await page.run(printsOnceSolved);

  const isMarked = () => document.querySelector(".chosen.rock")?.checkVisibility() ?? false;
  assert.ok(await page.run(isMarked));
  const marked = await page.run(printOfStill);
  await page.run(() => { click("Full screen"); return until(() => document.fullscreenElement); });
  assert.ok(!await page.run(isMarked), "the full screen has no mark");
  await page.run(() => document.exitFullscreen());

  await page.open(640, await page.run(() => JSON.parse(localStorage.getItem("painting"))));
  assert.deepEqual(await page.run(printsOnceSolved), arranged, "it's the same when it's drawn afresh");
  assert.equal(await page.run(printOfStill), marked, "a still has no mark");
});

// The clouds only play once the wind fits the rock.
async function printsOnceSolved() {
  await showFrame(1);
  click("Play");
  await until(() => !document.querySelector(".counter").textContent.startsWith("Frame 1 "));
  const prints = [];
  for (const number of [1, 80, 240]) prints.push(await fingerprint(await showFrame(number)));
  return prints;
}

async function printOfStill() {
  const offered = new Promise(resolve => {
    const createAddress = URL.createObjectURL;
    URL.createObjectURL = file => (resolve(file), createAddress(file));
  });
  click("Save");
  await nextDraw();
  click("This frame, 2560 × 1440");
  return fingerprint(pixelsOf(await createImageBitmap(await offered)));
}
