#!/usr/bin/env node
// However thin its wall, not one pixel of a sealed hollow changes in the gale outside it.
import assert from "node:assert/strict";
import { withPage } from "./helpers/page.mjs";
import { circle, gale, line } from "./helpers/paintings.mjs";

// Each case has some rock, and discs of the picture that hold only that rock and its hollows.
function rings(...discs) {
  return {
    rock: discs.map(([x, y, radius]) => ({ kind: "crag", size: 15, points: circle(x, y, radius) })),
    discs: discs.map(([x, y, radius]) => [x, y, radius - 2]),
  };
}

// These are carved so near the top of a mountain that their roofs are 3 to 7 pixels thick.
function caves(...discs) {
  const cuts = discs.map(([x, y, size]) => ({ kind: "cut", size, points: [{ x, y }] }));
  return { rock: [{ kind: "mountain", size: 90, points: line(400, 400, 900, 400) }, ...cuts], discs };
}

// The same rock after each piece has been dragged by an odd distance, along with its holes.
function moved({ rock, discs }) {
  const stood = rock.filter(it => it.kind === "cut").map(() => ({ x: 0, y: 0 }));
  return {
    rock: rock.map(it => it.kind === "cut" ? it : { ...it, shift: { x: 37, y: 21 }, stood }),
    discs: discs.map(([x, y, radius]) => [x + 37, y + 21, radius]),
  };
}

const cases = {
  "a wide ring": rings([640, 360, 150]),
  "small rings": rings([400, 150, 22], [600, 360, 26], [403, 563, 32], [900, 205, 45], [905, 520, 70]),
  "caves": caves([500, 428, 20], [600, 442, 25], [700, 429, 15], [800, 450, 40]),
};
cases["moved rings"] = moved(cases["small rings"]);
cases["moved caves"] = moved(cases.caves);

await withPage(async page => {
  for (const [name, { rock, discs }] of Object.entries(cases)) {
    for (const resolution of [640, 1280]) {
      await page.open(resolution, gale(rock));
      assert.deepEqual(await page.run(changesIn, discs, resolution), [], `${name}, at ${resolution}`);
    }
  }
});

// The first few places in the discs that differ from one frame to another.
async function changesIn(discs, resolution) {
  const first = new Uint32Array((await showFrame(1)).buffer);
  const placeOf = at =>
    [at % resolution, Math.floor(at / resolution)].map(it => (it + 0.5) * 1280 / resolution);
  const isInside = ([x, y]) => discs.some(disc => Math.hypot(x - disc[0], y - disc[1]) < disc[2]);
  const watched = [...first.keys()].filter(at => isInside(placeOf(at)));

  const changed = new Set();
  for (let number = 5; number <= 240; number += 12) {
    const picture = new Uint32Array((await showFrame(number)).buffer);
    for (const at of watched) if (picture[at] !== first[at]) changed.add(at);
  }

  return [...changed].slice(0, 10).map(placeOf);
}
