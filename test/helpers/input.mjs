// Works the mouse, a finger and the keys, as the browser's own input.
import { setTimeout as sleep } from "node:timers/promises";

// Where these pixels of the picture are in the window.
const placesOf = (page, pixels) => page.run(pixels => {
  const box = document.querySelector(".surface").getBoundingClientRect();
  return pixels.map(({ x, y }) => ({ x: box.x + x * box.width / 1280, y: box.y + y * box.height / 720 }));
}, pixels);

function mouseWith(button) {
  const step = type => (page, place) => page.call("Input.dispatchMouseEvent", { type, ...place, button, clickCount: 1 });
  return { press: step("mousePressed"), move: step("mouseMoved"), lift: step("mouseReleased") };
}

const sendTouch = (page, type, ...touchPoints) => page.call("Input.dispatchTouchEvent", { type, touchPoints });

const pointers = {
  mouse: mouseWith("left"),
  rightButton: mouseWith("right"),
  finger: {
    press: (page, place) => sendTouch(page, "touchStart", place),
    move: (page, place) => sendTouch(page, "touchMove", place),
    lift: page => sendTouch(page, "touchEnd"),
  },
};

// Sends the mouse to a pixel of the picture. `step` is press, move or lift.
export async function mouse(page, step, pixel) {
  const [place] = await placesOf(page, [pixel]);
  await pointers.mouse[step](page, place);
}

// Picks a tool, and drags through these pixels. The drag begins once `first` has run. It waits for
// the page to take each move, unless it `isHasty`: then there's a move every 8 ms, as from a hand.
export async function drag(page, tool, pixels, { pointer = "mouse", first, isHasty } = {}) {
  await page.click(tool);
  const { press, move, lift } = pointers[pointer];
  const places = await placesOf(page, pixels);
  await first?.();
  const sent = [press(page, places[0])];
  for (const place of places.slice(1)) {
    await (isHasty ? sleep(8) : sent.at(-1));
    sent.push(move(page, place));
  }

  await Promise.all([...sent, lift(page, places.at(-1))]);
}

export async function pressKey(page, key) {
  for (const type of ["keyDown", "keyUp"]) await page.call("Input.dispatchKeyEvent", { type, key });
}
