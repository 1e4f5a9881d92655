#!/usr/bin/env node
// A cut in an empty sky and a drag with the right button paint nothing, and need no notice.
import assert from "node:assert/strict";
import { drag } from "./helpers/input.mjs";
import { withPage } from "./helpers/page.mjs";
import { bandOfCloud, pixel } from "./helpers/paintings.mjs";

const emptySky = { rock: [], cover: bandOfCloud(0, 0), arrows: [], light: "noon" };
const path = [pixel(300, 300), pixel(600, 300)];

await withPage(async page => {
  const canUndo = () => page.run(() => nextDraw().then(() => !document.querySelector("[aria-label=Undo]").disabled));

  await page.load(640, emptySky);
  await drag(page, "Carve", path);
  await drag(page, "Mountain", path, { pointer: "rightButton" });
  assert.equal(await canUndo(), false);
  assert.deepEqual(await page.keptPainting(), emptySky);
  assert.deepEqual(await page.notices(), []);

  await drag(page, "Mountain", path);
  assert.equal(await canUndo(), true, "the same drag paints with the left button");
  assert.deepEqual((await page.keptPainting()).rock.map(it => it.kind), ["mountain"]);
});
