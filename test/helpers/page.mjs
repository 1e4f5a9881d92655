// Opens the built page in Chromium. A Stet page test reads one pixel at a time and can't decode a
// video, so the scripts that need whole pictures use this instead.
import { spawn } from "node:child_process";
import { once } from "node:events";
import { existsSync, mkdtempSync, readdirSync, readFileSync, renameSync, rmSync } from "node:fs";
import { createServer } from "node:http";
import { tmpdir } from "node:os";
import { extname, join } from "node:path";
import { setTimeout as sleep } from "node:timers/promises";

const timeLimitMs = 5 * 60_000;
const contentTypes = {
  ".html": "text/html",
  ".js": "text/javascript",
  ".css": "text/css",
  ".svg": "image/svg+xml",
  ".wasm": "application/wasm",
};

// Calls `test` with a page, and closes everything however that ends.
export async function withPage(test) {
  const server = createServer(serveSite).listen(0, "127.0.0.1");
  await once(server, "listening");
  const profile = mkdtempSync(join(tmpdir(), "wind-"));
  const chromium = spawn(
    process.env.CHROME_PATH ?? "chromium",
    ["--headless", "--remote-debugging-pipe", "--disable-gpu", `--user-data-dir=${profile}`]
      .concat(process.env.STET_NO_BROWSER_SANDBOX ? ["--no-sandbox"] : []),
    { stdio: ["ignore", "ignore", "ignore", "pipe", "pipe"], timeout: timeLimitMs },
  );
  const closed = once(chromium, "close");
  const gone = closed.then(() => Promise.reject(new Error("Chromium ended, or ran out of time")));
  const send = connect(chromium);
  try {
    const page = openPage(send, `http://127.0.0.1:${server.address().port}/`, profile);
    await Promise.race([gone, page.then(test)]);
  } finally {
    send("Browser.close");
    await closed;
    server.close();
    rmSync(profile, { recursive: true, force: true, maxRetries: 5 });
  }
}

function serveSite(request, response) {
  const path = new URL(request.url, "http://site").pathname.replace(/\/$/, "/index.html");
  try {
    const body = readFileSync(join(process.env.SITE, path));
    response.writeHead(200, { "content-type": contentTypes[extname(path)] }).end(body);
  } catch {
    response.writeHead(404).end();
  }
}

// Speaks the DevTools protocol, whose messages are JSON with a zero byte after each.
function connect(chromium) {
  const [, , , requests, replies] = chromium.stdio;
  const waiting = [];
  let unread = "";
  requests.on("error", () => {});
  replies.setEncoding("utf8").on("data", text => {
    const messages = (unread + text).split("\0");
    unread = messages.pop();
    for (const { id, result, error } of messages.map(it => JSON.parse(it))) {
      if (error) waiting[id].reject(new Error(error.message));
      else waiting[id]?.resolve(result);
    }
  });

  return (method, params, sessionId) => new Promise((resolve, reject) => {
    const id = waiting.push({ resolve, reject }) - 1;
    requests.write(JSON.stringify({ id, method, params, sessionId }) + "\0");
  });
}

async function openPage(send, address, folder) {
  await send("Browser.setDownloadBehavior", { behavior: "allow", downloadPath: folder });
  const { targetId } = await send("Target.createTarget", { url: "about:blank" });
  const { sessionId } = await send("Target.attachToTarget", { targetId, flatten: true });
  const call = (method, params) => send(method, params, sessionId);
  await call("Page.enable");

  // Runs a function in each page that's opened from now on, ahead of the page's own code.
  const prepare = code => call("Page.addScriptToEvaluateOnNewDocument", { source: `(${code})()` });
  await prepare(addHelpers);

  // Runs a function in the page, where it can use the helpers below.
  async function run(code, ...values) {
    const expression = `(${code})(...${JSON.stringify(values)})`;
    const reply = await call("Runtime.evaluate", {
      expression, awaitPromise: true, returnByValue: true, userGesture: true,
    });
    if (reply.exceptionDetails) throw new Error(reply.exceptionDetails.exception.description);
    return reply.result.value;
  }

  function setScreen(width, height, deviceScaleFactor) {
    return call("Emulation.setDeviceMetricsOverride", { width, height, deviceScaleFactor, mobile: false });
  }

  // All that's on the screen, as the address of a PNG.
  async function screenshot() {
    const { data } = await call("Page.captureScreenshot", { optimizeForSpeed: true });
    return `data:image/png;base64,${data}`;
  }

  // Shows a painting, or else the first scene, on a canvas that's `resolution` pixels wide. It's
  // left paused, once its clouds have been seen to move.
  async function open(resolution, painting) {
    await setScreen(640, 900, resolution / 640);
    await call("Page.navigate", { url: `${address}icon.svg` });
    await run(text => text ? localStorage.setItem("painting", text) : localStorage.clear(),
      JSON.stringify(painting));
    await call("Page.navigate", { url: address });
    await run(async resolution => {
      await until(() => document.querySelector("canvas")?.width === resolution);
      await until(async () => distance(await showFrame(1), await showFrame(20)) > 0);
    }, resolution);
  }

  // Where these pixels of the picture are in the window.
  const placesOf = pixels => run(pixels => {
    const box = document.querySelector(".surface").getBoundingClientRect();
    return pixels.map(({ x, y }) => ({ x: box.x + x * box.width / 1280, y: box.y + y * box.height / 720 }));
  }, pixels);

  const sendMouse = (type, place) =>
    call("Input.dispatchMouseEvent", { type, ...place, button: "left", clickCount: 1 });

  // Sends the mouse to a pixel of the picture. `type` is mousePressed, mouseMoved or mouseReleased.
  async function mouse(type, x, y) {
    const [place] = await placesOf([{ x, y }]);
    await sendMouse(type, place);
  }

  const sendTouch = (type, ...touchPoints) => call("Input.dispatchTouchEvent", { type, touchPoints });
  const pointers = {
    mouse: {
      press: place => sendMouse("mousePressed", place),
      move: place => sendMouse("mouseMoved", place),
      lift: place => sendMouse("mouseReleased", place),
    },
    finger: {
      press: place => sendTouch("touchStart", place),
      move: place => sendTouch("touchMove", place),
      lift: () => sendTouch("touchEnd"),
    },
  };

  // Drags through these pixels as a hand does, with a move every 8 ms. It begins once `first` has
  // run, and doesn't wait for the page to take each move unless it `isPatient`.
  async function sweep(pixels, { pointer = "mouse", first, isPatient } = {}) {
    const { press, move, lift } = pointers[pointer];
    const [start, ...rest] = await placesOf(pixels);
    await first?.();
    const sent = [press(start)];
    for (const place of rest) {
      await (isPatient ? sent.at(-1) : sleep(8));
      sent.push(move(place));
    }

    await Promise.all([...sent, lift(rest.at(-1))]);
  }

  async function press(key) {
    for (const type of ["keyDown", "keyUp"]) await call("Input.dispatchKeyEvent", { type, key });
  }

  // Goes to another tab while `errand` runs.
  async function whileAway(errand) {
    const other = await send("Target.createTarget", { url: "about:blank" });
    while (!await run(() => document.hidden)) await sleep(50);
    await errand();
    await send("Target.closeTarget", other);
    await call("Page.bringToFront");
  }

  // Waits for the page to save a video, and gives its path. It's moved, to leave its name to the next.
  let videoCount = 0;
  async function savedVideo() {
    const [saved, kept] = ["wind-through-the-pass.webm", `${++videoCount}.webm`].map(it => join(folder, it));
    while (!existsSync(saved)) await sleep(100, null, { ref: false });
    renameSync(saved, kept);
    return kept;
  }

  // Leaves a player in the page's `video`. The file goes by its path, since it may be very large.
  async function loadVideo(path) {
    const { result } = await call("Runtime.evaluate", {
      expression: `window.chooser = Object.assign(document.createElement("input"), { type: "file" })`,
    });
    await call("DOM.setFileInputFiles", { files: [path], objectId: result.objectId });
    return run(loadChosenVideo);
  }

  const downloads = () => readdirSync(folder).filter(name => name.startsWith("wind-through-the-pass"));

  return { prepare, run, setScreen, screenshot, open, mouse, sweep, press, whileAway, savedVideo, loadVideo, downloads };
}

// This runs in the page.
async function loadChosenVideo() {
  window.video = document.createElement("video");
  video.src = URL.createObjectURL(chooser.files[0]);
  await new Promise((resolve, reject) => {
    video.onloadeddata = resolve;
    video.onerror = () => reject(new Error(`the video won't play: ${video.error.message}`));
  });

  return { seconds: video.duration, width: video.videoWidth, height: video.videoHeight };
}

// This runs in the page.
function addHelpers() {
  window.nextDraw = () => new Promise(requestAnimationFrame);
  window.until = async condition => { while (!await condition()) await nextDraw(); };

  // The red, green, blue and opacity of every pixel of a canvas, an image or a video's frame.
  window.pixelsOf = (source, width = source.width, height = source.height) => {
    const pen = new OffscreenCanvas(width, height).getContext("2d");
    pen.drawImage(source, 0, 0);
    return pen.getImageData(0, 0, width, height).data;
  };

  // Moves the slider to a frame, from 1 to 240, and gives the picture.
  window.showFrame = async number => {
    const slider = document.querySelector("input[aria-label=Frame]");
    slider.value = number;
    for (const kind of ["input", "change"]) slider.dispatchEvent(new Event(kind, { bubbles: true }));
    await nextDraw();
    return pixelsOf(document.querySelector("canvas"));
  };

  // The sum of the squares of the differences, which is 0 only for the very same picture.
  window.distance = (a, b) => {
    let total = 0;
    for (let at = 0; at < a.length; at++) total += (a[at] - b[at]) ** 2;
    return total;
  };

  window.fingerprint = async picture =>
    new Uint8Array(await crypto.subtle.digest("SHA-256", picture)).join();

  // Plays the video that `loadVideo` loaded, and gives the player's count of frames.
  window.playToEnd = async (speed = 1) => {
    video.muted = true;
    video.playbackRate = speed;
    await video.play();
    await until(() => video.ended);
    return video.getVideoPlaybackQuality().totalVideoFrames;
  };

  // Has the player jump to a time, and gives what it then shows.
  window.jumpTo = async seconds => {
    video.currentTime = seconds;
    await new Promise(resolve => { video.onseeked = resolve; });
    return pixelsOf(video, video.videoWidth, video.videoHeight);
  };

  // Which of the page's frames, of those within three of `number`, a picture is most like.
  window.nearestFrame = async (picture, number) => {
    const found = [];
    for (let step = -3; step <= 3; step++) {
      const other = (number - 1 + step + 240) % 240 + 1;
      found.push({ other, gap: distance(picture, await showFrame(other)) });
    }

    return found.sort((a, b) => a.gap - b.gap)[0].other;
  };

  // The pen of every canvas that the page has drawn on, whether or not it's shown.
  window.pens = new Set();
  const getContext = HTMLCanvasElement.prototype.getContext;
  HTMLCanvasElement.prototype.getContext = function (...options) {
    const pen = getContext.apply(this, options);
    pens.add(pen);
    return pen;
  };

  // Does what the HTML standard has a browser do when a canvas's memory is lost and then restored.
  window.wipe = pen => {
    pen.reset();
    for (const kind of ["contextlost", "contextrestored"]) pen.canvas.dispatchEvent(new Event(kind));
  };

  // Keeps the page busy.
  window.spin = milliseconds => {
    const end = performance.now() + milliseconds;
    while (performance.now() < end);
  };

  window.keptPainting = () => JSON.parse(localStorage.getItem("painting"));

  window.click = label => [...document.querySelectorAll("button, [role=menuitem]")]
    .find(it => (it.ariaLabel ?? it.textContent.trim()) === label)
    .click();

  // Chooses a video from Save, and makes it with that length, or else the one that's offered.
  window.beginVideo = async (label, seconds) => {
    click("Save");
    await nextDraw();
    click(label);
    const lengthBox = () => document.querySelector("input[aria-label=Length]");
    await until(lengthBox);
    if (seconds !== undefined) {
      lengthBox().value = seconds;
      lengthBox().dispatchEvent(new Event("input", { bubbles: true }));
    }

    click("Make the video");
  };
}
