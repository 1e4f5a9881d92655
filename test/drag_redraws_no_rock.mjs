#!/usr/bin/env node
// In a full painting, a dragged piece is shown where it will land, and no rock is drawn again for it.
import assert from "node:assert/strict";
import { mouse } from "./helpers/input.mjs";
import { addMishaps } from "./helpers/mishaps.mjs";
import { withPage } from "./helpers/page.mjs";
import { bandOfCloud, gale, line, pixel } from "./helpers/paintings.mjs";
import { countRocksDrawn } from "./helpers/rock_count.mjs";

// The large piece has rock behind it, rock in front of it, and holes. The cloud keeps above them all.
const rock = Array.from({ length: 300 }, (_, at) => {
  const [x, y] = [40 + at % 15 * 80, 300 + Math.floor(at / 15) * 20];
  return { kind: at % 7 === 3 ? "cut" : "crag", size: 20, points: line(x, y, x + 50, y + 10) };
});
rock[150] = { kind: "crag", size: 90, points: line(400, 480, 700, 480) };
const arrows = [{ strength: 1, points: line(60, 20, 300, 20) }];

await withPage(async page => {
  await page.prepare(addMishaps);
  await page.prepare(() => {
    window.belowTheCloud = () => showFrame(2).then(() => showFrame(1)).then(it => it.slice(240 * 1280 * 4));
  });
  await page.open(1280, { ...gale(rock), arrows, cover: bandOfCloud(0, 40) });
  await page.click("Arrange");
  await page.run(async () => { window.before = await belowTheCloud(); });
  await mouse(page, "press", pixel(550, 440));
  await mouse(page, "move", pixel(560, 450));
  await page.run(countRocksDrawn);
  for (let step = 1; step <= 10; step++) await mouse(page, "move", pixel(551 + step * 20, 441 + step * 4));
  await page.run(async () => { window.held = await belowTheCloud(); });
  assert.equal(await page.run(() => rocksDrawn), 0, "a move draws no rock");

  await page.run(() => wipe([...pens].at(-1)));
  assert.equal(await page.run(async () => distance(held, await belowTheCloud())), 0, "it survives a wipe");
  assert.ok(await page.run(() => rocksDrawn) > 0, "drawing rock is counted");

  await mouse(page, "lift", pixel(751, 481));
  const [moved, settled] = await page.run(async () => [distance(before, held), distance(held, await belowTheCloud())]);
  assert.ok(settled < moved / 1000, `it lands as it was shown, to within ${settled} of ${moved}`);
});
