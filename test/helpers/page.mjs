// Opens the built page in a tab. A Stet page test reads one pixel at a time and can't decode a
// video, so the scripts that need whole pictures use this instead.
import { readdirSync } from "node:fs";
import { setTimeout as sleep } from "node:timers/promises";
import { withChromium } from "./chromium.mjs";
import { addControls, addPictures } from "./in_page.mjs";

export const withPage = test => withChromium(browser => openTab(browser).then(test));

async function openTab({ send, address, folder }) {
  await send("Browser.setDownloadBehavior", { behavior: "allow", downloadPath: folder });
  const { targetId } = await send("Target.createTarget", { url: "about:blank" });
  const { sessionId } = await send("Target.attachToTarget", { targetId, flatten: true });
  const call = (method, params) => send(method, params, sessionId);
  await call("Page.enable");

  // Runs a function in each page that's opened from now on, ahead of the page's own code.
  const prepare = code => call("Page.addScriptToEvaluateOnNewDocument", { source: `(${code})()` });
  await prepare(addControls);
  await prepare(addPictures);

  // Runs a function in the page, where it can use the helpers in in_page.mjs.
  async function run(code, ...values) {
    const expression = `(${code})(...${JSON.stringify(values)})`;
    const reply = await call("Runtime.evaluate", {
      expression, awaitPromise: true, returnByValue: true, userGesture: true,
    });
    if (reply.exceptionDetails) throw new Error(reply.exceptionDetails.exception.description);
    return reply.result.value;
  }

  function setScreen(width, height, deviceScaleFactor) {
    return call("Emulation.setDeviceMetricsOverride", { width, height, deviceScaleFactor, mobile: false });
  }

  // All that's on the screen, as the address of a PNG.
  async function screenshot() {
    const { data } = await call("Page.captureScreenshot", { optimizeForSpeed: true });
    return `data:image/png;base64,${data}`;
  }

  // Shows a painting, or else the first scene, on a canvas that's `resolution` pixels wide.
  async function load(resolution, painting) {
    await setScreen(640, 900, resolution / 640);
    await call("Page.navigate", { url: `${address}icon.svg` });
    await run(text => text ? localStorage.setItem("painting", text) : localStorage.clear(),
      JSON.stringify(painting));
    await call("Page.navigate", { url: address });
    await run(resolution => until(() => document.querySelector("canvas")?.width === resolution), resolution);
  }

  // The same, but it's left paused, once its clouds have been seen to move.
  async function open(resolution, painting) {
    await load(resolution, painting);
    await run(() => until(async () => distance(await showFrame(1), await showFrame(20)) > 0));
  }

  // Goes to another tab while `errand` runs.
  async function whileAway(errand) {
    const other = await send("Target.createTarget", { url: "about:blank" });
    while (!await run(() => document.hidden)) await sleep(50);
    await errand();
    await send("Target.closeTarget", other);
    await call("Page.bringToFront");
  }

  return {
    call, folder, prepare, run, setScreen, screenshot, load, open, whileAway,
    click: label => run(label => click(label), label),
    keptPainting: () => run(() => JSON.parse(localStorage.getItem("painting"))),
    notices: () => run(() => [...document.querySelectorAll(".toast span")].map(it => it.innerText)),
    downloads: () => readdirSync(folder).filter(name => name.startsWith("wind-through-the-pass")),
  };
}
