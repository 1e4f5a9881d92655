#!/usr/bin/env node
// A curve keeps its shape when it's drawn faster than the page can follow.
import assert from "node:assert/strict";
import { setTimeout as sleep } from "node:timers/promises";
import { drag } from "./helpers/input.mjs";
import { withPage } from "./helpers/page.mjs";
import { circle, gale, line } from "./helpers/paintings.mjs";

const walls = Array.from({ length: 290 }, (_, at) =>
  ({ kind: "crag", size: 40, points: line(20 + 2 * at, 680, 620 + 2 * at, 680) }));
const arrows = [{ strength: 3, points: line(640, 330, 640, 400) }];
const ring = circle(640, 360, 200, 10);

await withPage(async page => {
  async function openOnScreen(painting, ...screen) {
    await page.open(640, painting);
    await page.setScreen(...screen);
    await page.run(() => until(() => document.querySelector("canvas").width > 640));
  }

  // All the rock is drawn again in a new light, and the hand doesn't wait for that.
  const justAfter = light => ({ isHasty: true, first: () => { page.click(light); return sleep(500); } });

  await openOnScreen(undefined, 1280, 900, 1);
  await drag(page, "Crags", ring);
  const idleRing = (await page.keptPainting()).rock.at(-1);

  await openOnScreen({ ...gale(walls), arrows }, 1280, 900, 1);
  await drag(page, "Crags", ring, justAfter("Dusk"));
  const busyRing = (await page.keptPainting()).rock.at(-1);
  assert.deepEqual(busyRing, idleRing, `the ring has ${busyRing.points.length} of ${idleRing.points.length} points`);
  await page.click("Undo");
  const undone = await page.keptPainting();
  assert.deepEqual([undone.rock.length, undone.light], [290, "dusk"], "the ring is one step of Undo");

  await drag(page, "Erase wind", ring.filter(it => it.y < 360), justAfter("Noon"));
  assert.deepEqual((await page.keptPainting()).arrows, arrows, "an arrow that the eraser went round is still there");

  await openOnScreen(undefined, 1440, 900, 2);
  await page.run(() => setField("Size", 15));
  await page.click("Play");

  const rows = Array.from({ length: 14 }, (_, row) => Array.from({ length: 126 }, (_, step) =>
    ({ x: 200 + 7.2 * (row % 2 ? 125 - step : step), y: 60 + 45 * row })));
  await drag(page, "Crags", rows.flat(), { isHasty: true });
  const zigzag = (await page.keptPainting()).rock.at(-1);
  for (const turn of rows.flatMap(row => [row[0], row.at(-1)])) {
    const gap = Math.min(...zigzag.points.map(it => Math.hypot(it.x - turn.x, it.y - turn.y)));
    assert.ok(gap <= 10, `the zigzag comes within ${gap} pixels of (${turn.x}, ${turn.y})`);
  }
});
