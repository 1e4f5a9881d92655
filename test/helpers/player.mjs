// Plays a saved video in the page.
import assert from "node:assert/strict";

// Leaves a new player in the page's `video`, and says what it finds. The file goes by its path, since
// it may be very large.
export async function loadVideo(page, path) {
  const { result } = await page.call("Runtime.evaluate", {
    expression: `window.chooser = Object.assign(document.createElement("input"), { type: "file" })`,
  });
  await page.call("DOM.setFileInputFiles", { files: [path], objectId: result.objectId });
  await page.run(addPlayerControls);
  return page.run(loadChosenVideo);
}

// Plays the video through. The player mustn't have jumped, since it would count those frames too.
export async function expectEveryFrame(page, seconds, { speed = 1 } = {}) {
  assert.equal(await page.run(speed => playToEnd(speed), speed), seconds * 30, "the player decodes every frame");
}

// Has the player jump to a time, where it should show this frame of the page's.
export async function expectFrameAt(page, time, frame, why) {
  const shown = await page.run(async (time, frame) => nearestFrame(await jumpTo(time), frame), time, frame);
  assert.equal(shown, frame, why);
}

// This runs in the page.
async function loadChosenVideo() {
  window.video = document.createElement("video");
  video.src = URL.createObjectURL(chooser.files[0]);
  await new Promise((resolve, reject) => {
    video.onloadeddata = resolve;
    video.onerror = () => reject(new Error(`the video won't play: ${video.error.message}`));
  });

  return { seconds: video.duration, width: video.videoWidth, height: video.videoHeight };
}

// This runs in the page.
function addPlayerControls() {
  // Plays the video, and gives the player's count of frames.
  window.playToEnd = async (speed = 1) => {
    video.muted = true;
    video.playbackRate = speed;
    await video.play();
    await until(() => video.ended);
    return video.getVideoPlaybackQuality().totalVideoFrames;
  };

  // Which thirtieth of a second the player is showing.
  function showing() {
    const frame = new VideoFrame(video);
    const index = Math.round(frame.timestamp * 30 / 1e6);
    frame.close();
    return index;
  }

  // Has the player jump to a time, and gives what it then shows. It may say that it has arrived
  // while it still shows the frame that it left.
  window.jumpTo = async seconds => {
    video.currentTime = seconds;
    await new Promise(resolve => { video.onseeked = resolve; });
    const [wanted, deadline] = [Math.floor(seconds * 30), performance.now() + 10_000];
    await until(() => showing() === wanted || performance.now() > deadline);
    if (showing() !== wanted) throw new Error(`at ${seconds} seconds, the player shows frame ${showing()}`);
    return pixelsOf(video, video.videoWidth, video.videoHeight);
  };

  // Which of the page's frames, of those within three of `number`, a picture is most like.
  window.nearestFrame = async (picture, number) => {
    const found = [];
    for (let step = -3; step <= 3; step++) {
      const other = (number - 1 + step + 240) % 240 + 1;
      found.push({ other, gap: distance(picture, await showFrame(other)) });
    }

    return found.sort((a, b) => a.gap - b.gap)[0].other;
  };
}
