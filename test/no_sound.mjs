#!/usr/bin/env node
// Rides with no sound: once with Mute on, and once in a browser that has no Web Audio.
import assert from "node:assert/strict";
import { withPage } from "./chromium.mjs";
import { holdClocks } from "./recorder.mjs";

const runFor = (page, seconds) => page.evaluate(`runFor(${seconds}, [2400])`);

await withPage("/", holdClocks, async (page) => {
  const clickMute = () => page.evaluate(`document.querySelector("button.sound").click()`);

  await clickMute();
  await page.setPace(8);
  await page.waitUntil("the synth is connected", "window.isConnected");
  const dots = (await runFor(page, 2)).length;
  assert.equal(dots, 15, "the board's dots light");
  assert.equal(await page.textOf(".snap-rate"), "8");

  await page.key("keyDown", "b");
  await runFor(page, 0.5);
  await page.key("keyUp", "b");
  assert.equal(await page.textOf(".mood"), "Still");
  await clickMute();
  await runFor(page, 2);

  await page.setPace(8);
  await runFor(page, 1);
  await page.key("keyDown", "b");
  const shown = await runFor(page, 0.3);
  const heard = await page.evaluate("finish()");
  assert.equal(await page.evaluate("peakBetween(0, 4.5)"), 0, "no muted snap is ever heard");

  // The card rocked the braked wheel back by two spokes, which the second ride had to make up.
  assert.equal(shown.length - dots, 6);
  assert.equal(heard.length, 6, "the second ride's snaps are heard");
  console.log("ok: Mute drops the snaps, and Unmute plays only new ones");
});

const withoutWebAudio = `() => { (${holdClocks})(); delete window.AudioContext; }`;

await withPage("/", withoutWebAudio, async (page) => {
  await page.touch("touchStart", await page.middleOf(".controls .primary"));
  await page.waitUntil("the pedal is held", `document.querySelector(".held") !== null`);
  for (let second = 0; second < 4; second++) {
    await runFor(page, 1);
    assert.doesNotMatch(await page.textOf(".remark"), /Lift your finger/);
  }

  assert.equal(await page.textOf("header [role=alert]"), "This browser won't play the sound");
  assert.equal(await page.textOf("button.sound"), undefined, "Mute has gone");
  assert.equal(await page.textOf(".mood"), "Buzzing");
  assert.equal(await page.textOf(".remark"), "That's a motorbike.");
  console.log("ok: with no Web Audio the page says so, and doesn't ask for a lift");
}, { isPhone: true });
