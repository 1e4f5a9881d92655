// Starts Chromium, and a server for the built site.
import { spawn } from "node:child_process";
import { once } from "node:events";
import { mkdtempSync, readFileSync, rmSync } from "node:fs";
import { createServer } from "node:http";
import { tmpdir } from "node:os";
import { extname, join } from "node:path";

const timeLimitMs = 5 * 60_000;
const contentTypes = {
  ".html": "text/html",
  ".js": "text/javascript",
  ".css": "text/css",
  ".svg": "image/svg+xml",
  ".wasm": "application/wasm",
};

// Gives `work` a way to send DevTools' commands, the site's address and the folder for downloads.
// It closes everything however that ends.
export async function withChromium(work) {
  const server = createServer(serveSite).listen(0, "127.0.0.1");
  await once(server, "listening");
  const profile = mkdtempSync(join(tmpdir(), "wind-"));
  const chromium = spawn(
    process.env.CHROME_PATH ?? "chromium",
    ["--headless", "--remote-debugging-pipe", "--disable-gpu", `--user-data-dir=${profile}`]
      .concat(process.env.STET_NO_BROWSER_SANDBOX ? ["--no-sandbox"] : []),
    { stdio: ["ignore", "ignore", "ignore", "pipe", "pipe"], timeout: timeLimitMs },
  );
  const closed = once(chromium, "close");
  const gone = closed.then(() => Promise.reject(new Error("Chromium ended, or ran out of time")));
  const send = connect(chromium);
  try {
    const address = `http://127.0.0.1:${server.address().port}/`;
    await Promise.race([gone, work({ send, address, folder: profile })]);
  } finally {
    send("Browser.close");
    await closed;
    server.close();
    rmSync(profile, { recursive: true, force: true, maxRetries: 5 });
  }
}

function serveSite(request, response) {
  const path = new URL(request.url, "http://site").pathname.replace(/\/$/, "/index.html");
  try {
    const body = readFileSync(join(process.env.SITE, path));
    response.writeHead(200, { "content-type": contentTypes[extname(path)] }).end(body);
  } catch {
    response.writeHead(404).end();
  }
}

// Speaks the DevTools protocol, whose messages are JSON with a zero byte after each.
function connect(chromium) {
  const [, , , requests, replies] = chromium.stdio;
  const waiting = [];
  let unread = "";
  requests.on("error", () => {});
  replies.setEncoding("utf8").on("data", text => {
    const messages = (unread + text).split("\0");
    unread = messages.pop();
    for (const { id, result, error } of messages.map(it => JSON.parse(it))) {
      if (error) waiting[id].reject(new Error(error.message));
      else waiting[id]?.resolve(result);
    }
  });

  return (method, params, sessionId) => new Promise((resolve, reject) => {
    const id = waiting.push({ resolve, reject }) - 1;
    requests.write(JSON.stringify({ id, method, params, sessionId }) + "\0");
  });
}
