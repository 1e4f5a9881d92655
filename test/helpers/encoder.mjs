// A video encoder that stops answering.

// Give this to `page.prepare`, since it runs in the page. An encoder answers for `ration.frames` frames,
// and then waits for that to be raised. It keeps the `ration` that there was when it was made.
export function addRationedEncoder() {
  window.VideoEncoder = class extends VideoEncoder {
    ration = window.ration;
    count = 0;

    encode(frame, options) {
      this.next = [frame.clone(), options];
      this.ration.hasBegun = true;
    }

    async flush() {
      await until(() => this.count < this.ration.frames);
      this.count++;
      super.encode(...this.next);
      this.next[0].close();
      await super.flush();
    }
  };
}

// Each video that's begun from now on stalls after this many frames.
export const rationFrames = (page, frames) => page.run(frames => { window.ration = { frames }; }, frames);

// Lets the video that has stalled go on to this many frames.
export const raiseRation = (page, frames) => page.run(frames => { ration.frames = frames; }, frames);

export const waitForStall = page =>
  page.run(() => until(() => ration.hasBegun && framesDone() === ration.frames));
