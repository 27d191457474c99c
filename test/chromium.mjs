// Serves the built page and opens it in Chromium, for the scripts beside this file.
import { spawn } from "node:child_process";
import { mkdtempSync, readFileSync, rmSync } from "node:fs";
import { createServer } from "node:http";
import { tmpdir } from "node:os";
import { extname, join } from "node:path";
import { setTimeout as sleep } from "node:timers/promises";

const types = { ".html": "text/html", ".js": "text/javascript", ".css": "text/css" };

// The first steps of the Steady pace slider, in spokes a second.
const sliderPaces = [0, 1, 2, 4, 6, 8, 10, 12, 16, 20, 24];

function serve(request, response) {
  const path = new URL(request.url, "http://localhost").pathname.replace(/\/$/, "/index.html");
  try {
    const body = readFileSync(join(process.env.SITE, path));
    response.writeHead(200, { "content-type": types[extname(path)] ?? "text/plain" }).end(body);
  } catch {
    response.writeHead(404).end();
  }
}

// Chromium's debugging protocol is JSON, with a zero byte after each message. This returns a
// function that sends one and gives its reply, or throws if Chromium has gone.
function connect(chromium, gone) {
  const replies = new Map();
  let unread = "";
  chromium.stdio[4].on("data", (bytes) => {
    const messages = (unread + bytes).split("\0");
    unread = messages.pop();
    for (const reply of messages.map((text) => JSON.parse(text))) replies.get(reply.id)?.(reply);
  });

  // A broken pipe is reported by way of `gone`.
  for (const pipe of chromium.stdio.slice(3)) pipe.on("error", () => {});
  const noReply = gone.then(() => ({ error: { message: "Chromium has gone" } }));

  return async (method, params, sessionId) => {
    const id = replies.size + 1;
    chromium.stdio[3].write(JSON.stringify({ id, sessionId, method, params }) + "\0");
    const reply = await Promise.race([new Promise((resolve) => replies.set(id, resolve)), noReply]);
    if (reply.error) throw new Error(`${method}: ${reply.error.message}`);
    return reply.result;
  };
}

async function openTab(sendToBrowser, url, prepare, isPhone) {
  const { targetId } = await sendToBrowser("Target.createTarget", { url: "about:blank" });
  const { sessionId } = await sendToBrowser("Target.attachToTarget", { targetId, flatten: true });
  const send = (method, params) => sendToBrowser(method, params, sessionId);

  async function evaluate(expression) {
    const { result, exceptionDetails } =
      await send("Runtime.evaluate", { expression, awaitPromise: true, returnByValue: true });
    if (exceptionDetails) throw new Error(`${expression}: ${result.description}`);
    return result.value;
  }

  async function waitUntil(what, expression) {
    for (let tries = 0; tries < 300; tries++) {
      if (await evaluate(expression)) return console.log(`ok: ${what}`);
      await sleep(100);
    }
    throw new Error(`It never happened that ${what}.`);
  }

  if (isPhone) {
    const screen = { width: 390, height: 750, deviceScaleFactor: 1, mobile: true };
    await send("Emulation.setDeviceMetricsOverride", screen);
    await send("Emulation.setTouchEmulationEnabled", { enabled: true });
  }

  await send("Page.enable");
  await send("Page.addScriptToEvaluateOnNewDocument", { source: `(${prepare})()` });
  await send("Page.navigate", { url });
  await waitUntil("the bike is drawn", `document.querySelector(".bike") !== null`);
  const key = (type, key) => send("Input.dispatchKeyEvent", { type, key, text: key });
  const touch = (type, ...touchPoints) => send("Input.dispatchTouchEvent", { type, touchPoints });
  const rightButton = (type, point) =>
    send("Input.dispatchMouseEvent", { type, ...point, button: "right", clickCount: 1 });

  const textOf = (selector) => evaluate(`document.querySelector("${selector}")?.innerText`);
  const middleOf = (selector) => evaluate(`{
    const box = document.querySelector("${selector}").getBoundingClientRect();
    ({ x: box.x + box.width / 2, y: box.y + box.height / 2 });
  }`);

  const setPace = (spokesASecond) => evaluate(`{
    const pace = document.querySelector("[aria-label='Steady pace']");
    pace.value = ${sliderPaces.indexOf(spokesASecond)};
    pace.dispatchEvent(new Event("input", { bubbles: true }));
  }`);

  return { evaluate, waitUntil, key, touch, rightButton, textOf, middleOf, setPace };
}

// Opens the page at `address`, and gives it to `use`. `prepare` runs in the page before it loads.
export async function withPage(address, prepare, use, { isPhone = false } = {}) {
  const server = createServer(serve).listen(0, "127.0.0.1");
  const profile = mkdtempSync(join(tmpdir(), "listen-"));
  const chromium = spawn(
    process.env.CHROME_PATH ?? "chromium",
    ["--headless", "--no-sandbox", "--remote-debugging-pipe", `--user-data-dir=${profile}`],
    { stdio: ["ignore", "ignore", "pipe", "pipe", "pipe"], timeout: 180_000 },
  );

  // Chromium's helpers go on writing to the profile after it has exited. They share its standard
  // error, so "close", which waits for the end of that, comes only once they've all gone too.
  chromium.stderr.resume();
  chromium.on("error", (error) => console.error(error.message));
  const gone = new Promise((resolve) => chromium.on("close", resolve));
  const send = connect(chromium, gone);

  try {
    await send("Browser.getVersion");
    const url = `http://127.0.0.1:${server.address().port}${address}`;
    await use(await openTab(send, url, prepare, isPhone));
  } finally {
    // It may be gone before it replies.
    await send("Browser.close").catch(() => {});
    await gone;
    server.close();
    rmSync(profile, { recursive: true });
  }
}
