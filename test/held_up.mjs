#!/usr/bin/env node
// Holds the built page's sound up for 0.35 seconds, and checks that every snap on its board is
// still heard, however fast the screen is.
import assert from "node:assert/strict";
import { withPage } from "./chromium.mjs";
import { holdClocks } from "./recorder.mjs";

// Rides for a second at 24 spokes a second. If the sound is held from the start, it's the synth's
// script that's late.
async function checkRide(frameRate, heldFrom) {
  await withPage("/", holdClocks, async (page) => {
    const runFor = (seconds) => page.evaluate(`runFor(${seconds}, [${48_000 / frameRate}])`);
    const connect = () => page.waitUntil("the synth is connected", "window.isConnected");

    if (heldFrom === 0) await page.evaluate("holdSound()");
    await page.setPace(24);
    if (heldFrom > 0) {
      await connect();
      await runFor(heldFrom);
      await page.evaluate("holdSound()");
    }

    await runFor(0.35);
    await page.evaluate("freeSound()");
    await connect();
    await runFor(0.65 - heldFrom);
    await page.key("keyDown", "b");
    const shown = await runFor(0.1);
    const heard = await page.evaluate("finish()");

    const ride = `at ${frameRate} frames a second, held from ${heldFrom} s`;
    assert.ok(shown.length >= 22, `the board shows only ${shown.length} snaps ${ride}`);
    assert.equal(heard.length, shown.length, `each snap is heard once ${ride}`);
    console.log(`ok: ${heard.length} snaps are each heard once ${ride}`);
  });
}

for (const frameRate of [60, 120, 144, 240]) {
  await Promise.all([checkRide(frameRate, 0.3), checkRide(frameRate, 0)]);
}
