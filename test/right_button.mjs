#!/usr/bin/env node
// Holds the right mouse button on each thing that the left one would stop the wheel by. A page test
// can click that button, but can't hold it.
import assert from "node:assert/strict";
import { withPage } from "./chromium.mjs";
import { holdClocks } from "./recorder.mjs";

const targets = {
  "the back tyre": ".back-wheel ~ .tread",
  "the close-up": ".close-up",
  "Brake": "[aria-keyshortcuts=B]",
};

await withPage("/", holdClocks, async (page) => {
  const runFor = (seconds) => page.evaluate(`runFor(${seconds}, [2400])`);

  await page.setPace(8);
  await page.waitUntil("the synth is connected", "window.isConnected");
  await runFor(0.5);
  await page.evaluate(`onpointerdown = (event) => (window.pressed = event.button)`);
  for (const [name, selector] of Object.entries(targets)) {
    await page.evaluate(`{
      window.pressed = null;
      document.querySelector("${selector}").scrollIntoView({ block: "center" });
    }`);
    const point = await page.middleOf(selector);
    await page.rightButton("mousePressed", point);
    await page.waitUntil(`the right button is down on ${name}`, "pressed === 2");
    await runFor(1);
    assert.equal(await page.textOf(".road-speed"), "1.9");
    assert.equal(await page.textOf(".pace"), "8 spokes a second");
    await page.rightButton("mouseReleased", point);
  }
});
