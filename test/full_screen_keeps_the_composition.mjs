#!/usr/bin/env node
// The full screen shows at least two thirds of the picture, drawn as finely as it's shown.
import assert from "node:assert/strict";
import { withPage } from "./helpers/page.mjs";

// A screen's width, height and device pixels to a pixel, and how wide the picture should be on it.
const cases = [
  [390, 844, 1, 390],
  [3840, 1080, 1, 1920],
  [2560, 1080, 1, 2560],
  [1024, 768, 1, 1365.33],
];

// These show just two thirds when they're filled, or a little less, or are of other shapes.
for (const [width, height] of [[640, 540], [639, 540], [960, 360], [961, 360], [844, 390], [500, 500]]) {
  const [whole, filled] = [Math.min(width, height * 16 / 9), Math.max(width, height * 16 / 9)];
  const showsEnough = width * height * 3 >= filled * filled * 9 / 16 * 2;
  for (const ratio of [1, 2, 3]) cases.push([width, height, ratio, showsEnough ? filled : whole]);
}

await withPage(async page => {
  await page.open(640);
  for (const [width, height, ratio, shown] of cases) {
    const name = `on ${width} by ${height} at ${ratio}`;
    await page.setScreen(width, height, ratio);
    await page.run(fillScreen);
    const { error, resolution } = await page.run(compare, await page.screenshot(), shown, ratio);
    assert.ok(error < 0.5, `${name}, the picture is ${shown} wide, centered on black (off by ${error})`);
    assert.ok(
      Math.min(shown * ratio, 2560) <= resolution && resolution <= 2560,
      `${name}, it's drawn finely enough, at ${resolution}`,
    );
    await page.run(() => document.exitFullscreen());
  }
});

async function fillScreen() {
  click("Full screen");
  await until(() => document.fullscreenElement);
  for (let draws = 0; draws < 3; draws++) await nextDraw();
}

// How far a typical color on the screen is from the canvas's, if that were `across` wide and centered.
async function compare(address, across, ratio) {
  const screen = new Image();
  screen.src = address;
  await screen.decode();
  const canvas = document.querySelector("canvas");
  const pen = new OffscreenCanvas(screen.width, screen.height).getContext("2d");

  // A browser moves a picture's edges to whole pixels.
  const edges = (room, length) =>
    [-length, length].map(it => Math.round((room / ratio + it) / 2) * ratio);
  const [left, right] = edges(screen.width, across), [top, bottom] = edges(screen.height, across * 9 / 16);
  pen.fillRect(0, 0, screen.width, screen.height);
  pen.drawImage(canvas, left, top, right - left, bottom - top);
  const seen = pixelsOf(screen);
  return { error: Math.sqrt(distance(seen, pixelsOf(pen.canvas)) / seen.length), resolution: canvas.width };
}
