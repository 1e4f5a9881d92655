#!/usr/bin/env node
// A curve keeps its shape when it's drawn faster than the page can follow.
import assert from "node:assert/strict";
import { setTimeout as sleep } from "node:timers/promises";
import { withPage } from "./helpers/page.mjs";
import { circle, gale, line } from "./helpers/paintings.mjs";

const walls = Array.from({ length: 290 }, (_, at) =>
  ({ kind: "crag", size: 40, points: line(20 + 2 * at, 680, 620 + 2 * at, 680) }));
const arrows = [{ strength: 3, points: line(640, 330, 640, 400) }];
const ring = circle(640, 360, 200, 10);

await withPage(async page => {
  const kept = () => page.run(() => keptPainting());

  async function openWithCrags(painting, ...screen) {
    await page.open(640, painting);
    await page.setScreen(...screen);
    await page.run(() => until(() => document.querySelector("canvas").width > 640));
    await page.run(() => click("Crags"));
  }

  // All the rock is drawn again in a new light, and the hand doesn't wait for that.
  const justAfter = light => ({ first: () => { page.run(light => click(light), light); return sleep(500); } });

  await openWithCrags(undefined, 1280, 900, 1);
  await page.sweep(ring, { isPatient: true });
  const idleRing = (await kept()).rock.at(-1);

  await openWithCrags({ ...gale(walls), arrows }, 1280, 900, 1);
  await page.sweep(ring, justAfter("Dusk"));
  const busyRing = (await kept()).rock.at(-1);
  assert.deepEqual(busyRing, idleRing, `the ring has ${busyRing.points.length} of ${idleRing.points.length} points`);
  await page.run(() => click("Undo"));
  const undone = await kept();
  assert.deepEqual([undone.rock.length, undone.light], [290, "dusk"], "the ring is one step of Undo");

  await page.run(() => click("Erase wind"));
  await page.sweep(ring.filter(it => it.y < 360), justAfter("Noon"));
  assert.deepEqual((await kept()).arrows, arrows, "an arrow that the eraser went round is still there");

  await openWithCrags(undefined, 1440, 900, 2);
  await page.run(() => {
    const size = document.querySelector("input[aria-label=Size]");
    size.value = 15;
    size.dispatchEvent(new Event("input", { bubbles: true }));
    click("Play");
  });

  const rows = Array.from({ length: 14 }, (_, row) => Array.from({ length: 126 }, (_, step) =>
    ({ x: 200 + 7.2 * (row % 2 ? 125 - step : step), y: 60 + 45 * row })));
  await page.sweep(rows.flat());
  const zigzag = (await kept()).rock.at(-1);
  for (const turn of rows.flatMap(row => [row[0], row.at(-1)])) {
    const gap = Math.min(...zigzag.points.map(it => Math.hypot(it.x - turn.x, it.y - turn.y)));
    assert.ok(gap <= 10, `the zigzag comes within ${gap} pixels of (${turn.x}, ${turn.y})`);
  }
});
