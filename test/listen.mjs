#!/usr/bin/env node
// Opens the built page in Chromium, and listens to what reaches the speakers. The page tests can't
// hear, so this is what checks the way from a key press to the audio thread.
import { spawn } from "node:child_process";
import { mkdtempSync, readFileSync, rmSync } from "node:fs";
import { createServer } from "node:http";
import { tmpdir } from "node:os";
import { extname, join } from "node:path";
import { setTimeout as sleep } from "node:timers/promises";

const types = { ".html": "text/html", ".js": "text/javascript", ".css": "text/css" };

const server = createServer((request, response) => {
  const path = new URL(request.url, "http://localhost").pathname.replace(/\/$/, "/index.html");
  try {
    const body = readFileSync(join(process.env.SITE, path));
    response.writeHead(200, { "content-type": types[extname(path)] ?? "text/plain" }).end(body);
  } catch {
    response.writeHead(404).end();
  }
}).listen(0, "127.0.0.1");

const profile = mkdtempSync(join(tmpdir(), "listen-"));
const chromium = spawn(
  process.env.CHROME_PATH ?? "chromium",
  ["--headless", "--no-sandbox", "--remote-debugging-pipe", `--user-data-dir=${profile}`],
  { stdio: ["ignore", "ignore", "ignore", "pipe", "pipe"], timeout: 120_000 },
);

// Chromium's debugging protocol is JSON, with a zero byte after each message.
const replies = new Map();
let unread = "";
let sessionId;
chromium.stdio[4].on("data", (bytes) => {
  const messages = (unread + bytes).split("\0");
  unread = messages.pop();
  for (const reply of messages.map((text) => JSON.parse(text))) replies.get(reply.id)?.(reply);
});

async function send(method, params) {
  const id = replies.size + 1;
  chromium.stdio[3].write(JSON.stringify({ id, sessionId, method, params }) + "\0");
  const reply = await new Promise((resolve) => replies.set(id, resolve));
  if (reply.error) throw new Error(`${method}: ${reply.error.message}`);
  return reply.result;
}

async function evaluate(expression) {
  return (await send("Runtime.evaluate", { expression })).result.value;
}

async function waitUntil(what, expression) {
  for (let tries = 0; tries < 300; tries++) {
    if (await evaluate(expression)) return console.log(`ok: ${what}`);
    await sleep(100);
  }
  throw new Error(`It never happened that ${what}.`);
}

// This runs in the page. `peak` gives the loudest sample of the last two thirds of a second.
function tapSpeakers() {
  const connect = AudioNode.prototype.connect;
  AudioNode.prototype.connect = function (target) {
    const analyser = new AnalyserNode(this.context, { fftSize: 32768 });
    connect.call(this, analyser);
    window.peak = () => {
      const samples = new Float32Array(analyser.fftSize);
      analyser.getFloatTimeDomainData(samples);
      return Math.max(...samples.map(Math.abs));
    };
    return connect.call(this, target);
  };
}

const key = (type, key) => send("Input.dispatchKeyEvent", { type, key, text: key });
const clickMute = () => evaluate(`document.querySelector("button.sound").click()`);

try {
  const { targetId } = await send("Target.createTarget", { url: "about:blank" });
  ({ sessionId } = await send("Target.attachToTarget", { targetId, flatten: true }));
  await send("Page.enable");
  await send("Page.addScriptToEvaluateOnNewDocument", { source: `(${tapSpeakers})()` });
  await send("Page.navigate", { url: `http://127.0.0.1:${server.address().port}/` });
  await waitUntil("the bike is drawn", `document.querySelector(".bike") !== null`);

  await key("keyDown", "p");
  await waitUntil("pedalling is heard", "window.peak?.() > 0.2");
  await clickMute();
  await waitUntil("Mute silences it", "peak() === 0");
  await clickMute();
  await waitUntil("Unmute brings it back", "peak() > 0.2");
  await key("keyUp", "p");
  await key("keyDown", "b");
  await waitUntil("a stopped wheel is silent", "peak() === 0");
} finally {
  chromium.kill();
  await new Promise((resolve) => chromium.on("exit", resolve));
  server.close();
  rmSync(profile, { recursive: true, force: true, maxRetries: 10 });
}
