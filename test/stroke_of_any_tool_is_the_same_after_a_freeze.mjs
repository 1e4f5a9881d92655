#!/usr/bin/env node
// With any tool, the same moves give the same painting, however long the page is held up.
import assert from "node:assert/strict";
import { setTimeout as sleep } from "node:timers/promises";
import { isDeepStrictEqual } from "node:util";
import { drag } from "./helpers/input.mjs";
import { addMishaps } from "./helpers/mishaps.mjs";
import { withPage } from "./helpers/page.mjs";

const tools = ["Mountain", "Crags", "Carve", "Cloud", "Erase cloud", "Wind", "Erase wind", "Arrange"];

let seed = 1;
const randomBelow = limit => (seed = seed * 48271 % 2147483647) % limit;

// From the first scene's mountain, by way of its highest arrow and beyond the picture's edge, and
// almost back again.
function scribble() {
  const turns = Array.from({ length: 5 }, () => ({ x: randomBelow(1280), y: randomBelow(720) }));
  return [{ x: 890, y: 250 }, { x: 470, y: 130 }, { x: 600, y: -30 }, ...turns, { x: 892, y: 251 }];
}

await withPage(async page => {
  const holdUp = () => { page.run(() => spin(400)); return sleep(50); };

  // Gives the painting that a stroke leaves, and undoes it.
  async function paint(tool, path, manner) {
    await drag(page, tool, path, manner);
    await page.run(() => nextDraw());
    const painting = await page.keptPainting();
    await page.click("Undo");
    return painting;
  }

  await page.prepare(addMishaps);
  await page.open(640);
  const faults = [];
  for (const tool of tools) {
    for (const pointer of ["mouse", "finger"]) {
      const path = scribble();
      const idle = await paint(tool, path, { pointer });
      assert.notDeepEqual(idle, await page.keptPainting(), `${tool} by ${pointer} does something`);
      const busy = await paint(tool, path, { pointer, first: holdUp, isHasty: true });
      if (!isDeepStrictEqual(busy, idle)) faults.push(`${tool} by ${pointer}`);
    }
  }

  assert.deepEqual(faults, [], `${faults.length} of 16 strokes differ on a busy page`);

  // A browser that doesn't keep the positions gives an empty list of them, or has no such call.
  const path = scribble();
  const usual = await paint("Crags", path);
  await page.run(() => { PointerEvent.prototype.getCoalescedEvents = () => []; });
  assert.deepEqual(await paint("Crags", path), usual);
  await page.run(() => delete PointerEvent.prototype.getCoalescedEvents);
  assert.deepEqual(await paint("Crags", path), usual);
});
