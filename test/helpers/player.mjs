// Plays a saved video in the page.

// Leaves a new player in the page's `video`, and says what it finds. The file goes by its path, since
// it may be very large.
export async function loadVideo(page, path) {
  const { result } = await page.call("Runtime.evaluate", {
    expression: `window.chooser = Object.assign(document.createElement("input"), { type: "file" })`,
  });
  await page.call("DOM.setFileInputFiles", { files: [path], objectId: result.objectId });
  await page.run(addPlayerControls);
  return page.run(loadChosenVideo);
}

// This runs in the page.
async function loadChosenVideo() {
  window.video = document.createElement("video");
  video.src = URL.createObjectURL(chooser.files[0]);
  await new Promise((resolve, reject) => {
    video.onloadeddata = resolve;
    video.onerror = () => reject(new Error(`the video won't play: ${video.error.message}`));
  });

  return { seconds: video.duration, width: video.videoWidth, height: video.videoHeight };
}

// This runs in the page.
function addPlayerControls() {
  // Plays the video, and gives the player's count of frames.
  window.playToEnd = async (speed = 1) => {
    video.muted = true;
    video.playbackRate = speed;
    await video.play();
    await until(() => video.ended);
    return video.getVideoPlaybackQuality().totalVideoFrames;
  };

  // Has the player jump to a time, and gives what it then shows.
  window.jumpTo = async seconds => {
    video.currentTime = seconds;
    await new Promise(resolve => { video.onseeked = resolve; });
    return pixelsOf(video, video.videoWidth, video.videoHeight);
  };

  // Which of the page's frames, of those within three of `number`, a picture is most like.
  window.nearestFrame = async (picture, number) => {
    const found = [];
    for (let step = -3; step <= 3; step++) {
      const other = (number - 1 + step + 240) % 240 + 1;
      found.push({ other, gap: distance(picture, await showFrame(other)) });
    }

    return found.sort((a, b) => a.gap - b.gap)[0].other;
  };
}
