// Helpers for a video whose encoder stops answering.
import { beginVideo } from "./video.mjs";

export const smallVideo = "Looping video, 640 × 360";
export const videoError = "This browser couldn't make the video.";

// This runs in the page. An encoder answers for `allowance.frames` frames, and then waits for that to
// be raised. It keeps the `allowance` that there was when it was made.
export function rationFrames() {
  window.VideoEncoder = class extends VideoEncoder {
    allowance = window.allowance;
    count = 0;

    encode(frame, options) {
      this.next = [frame.clone(), options];
      this.allowance.hasBegun = true;
    }

    async flush() {
      await until(() => this.count < this.allowance.frames);
      this.count++;
      super.encode(...this.next);
      this.next[0].close();
      await super.flush();
    }
  };

  window.framesDone = () => document.querySelector("progress")?.value;
}

export async function startVideo(page, label, frames, typed) {
  await page.run(frames => { window.allowance = { frames }; }, frames);
  await beginVideo(page, label, typed);
  await page.run(() => until(() => framesDone() !== undefined));
}
