// Makes a video from the Save menu.
import { existsSync, renameSync } from "node:fs";
import { join } from "node:path";
import { setTimeout as sleep } from "node:timers/promises";

// Chooses a video from Save, and makes it with that length, or else the one that's offered.
export function beginVideo(page, label, typed) {
  return page.run(async (label, typed) => {
    click("Save");
    await nextDraw();
    click(label);
    await until(() => document.querySelector("input[aria-label=Length]"));
    if (typed) setField("Length", typed);
    click("Make the video");
  }, label, typed);
}

let videoCount = 0;

// Waits for the page to save a video, and gives its path. It's moved, to leave its name to the next.
export async function savedVideo(page) {
  const [saved, kept] = ["wind-through-the-pass.webm", `${++videoCount}.webm`].map(it => join(page.folder, it));
  while (!existsSync(saved)) await sleep(100, null, { ref: false });
  renameSync(saved, kept);
  return kept;
}
