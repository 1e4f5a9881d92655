#!/usr/bin/env node
// As a stroke of rock grows, no other rock is drawn again, whether or not that has been arranged.
import assert from "node:assert/strict";
import { mouse } from "./helpers/input.mjs";
import { withPage } from "./helpers/page.mjs";
import { gale, line, pixel } from "./helpers/paintings.mjs";
import { countRocksDrawn } from "./helpers/rock_count.mjs";

const walls = [500, 580, 660].map(y => ({ kind: "crag", size: 20, points: line(400, y, 1200, y) }));
const withShifted = index => walls.with(index, { ...walls[index], shift: { x: 9, y: 9 } });
const cases = { "as painted": walls, "the first moved": withShifted(0), "the last moved": withShifted(2) };

await withPage(async page => {
  for (const [name, rock] of Object.entries(cases)) {
    await page.open(640, gale(rock));

    // This mountain is too low for snow, so it counts once each time that it's drawn.
    await mouse(page, "press", pixel(500, 200));
    await page.run(countRocksDrawn);
    for (let step = 1; step <= 10; step++) {
      await mouse(page, "move", pixel(500 + step * 12, 200));
      await page.run(() => nextDraw());
    }

    await mouse(page, "lift", pixel(620, 200));
    assert.equal(await page.run(() => nextDraw().then(() => rocksDrawn)), 10, name);
  }
});
