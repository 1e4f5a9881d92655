// Helpers for a video whose encoder stops answering.

export const smallVideo = "Looping video, 640 × 360";
export const videoError = "This browser couldn't make the video.";

// This runs in the page. An encoder answers for `allowance.frames` frames, and then waits for that to
// be raised. It keeps the `allowance` that there was when it was made.
export function rationFrames() {
  window.VideoEncoder = class extends VideoEncoder {
    allowance = window.allowance;
    count = 0;

    encode(frame, options) {
      this.next = [frame.clone(), options];
      this.allowance.hasBegun = true;
    }

    async flush() {
      await until(() => this.count < this.allowance.frames);
      this.count++;
      super.encode(...this.next);
      this.next[0].close();
      await super.flush();
    }
  };

  window.framesDone = () => document.querySelector("progress")?.value;
  window.startVideo = async (label, frames, seconds) => {
    window.allowance = { frames };
    await beginVideo(label, seconds);
    await until(() => framesDone() !== undefined);
  };
}
