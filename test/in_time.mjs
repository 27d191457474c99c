#!/usr/bin/env node
// Records the built page, and checks that each snap on its board is heard once and on time.
//
// The page's frames and its sound both go by this script's clock, and not by the real one. So a
// busy machine takes longer over it, but doesn't change when a snap is heard.
import assert from "node:assert/strict";
import { withPage } from "./chromium.mjs";
import { holdClocks } from "./recorder.mjs";

const spokes = "xxx.x..xxxx.xx..x.xxxxx...x.xx.x";

// How far a wheel has turned at each snap of 6 mm cards on `pegs`, if it starts at notch `from`.
// A spoke that starts past a peg doesn't bend its card.
function snapNotches(pegs, from = 0) {
  const laced = [...spokes].flatMap((mark, spoke) => (mark === "x" ? [spoke] : []));
  return pegs
    .flatMap((peg) => laced.map((spoke) => (peg + 136 + 128 * spoke - from + 4096) % 4096))
    .filter((notch) => notch >= 136);
}

// Rides for two seconds at 8 spokes a second. `onBoard` has the back wheel's notch at each snap
// that the board shows, and `offBoard` at each of the other wheel's.
async function checkRide(code, boardSide, onBoard, offBoard) {
  await withPage(`/?bike=${code}`, holdClocks, async (page) => {
    await page.evaluate(`{
      const sides = [...document.querySelectorAll(".sides button")];
      sides.find((it) => it.innerText === "${boardSide}").click();
    }`);
    await page.setPace(8);
    await page.waitUntil("the synth is connected", "window.isConnected");

    // That's less than one turn, so each snap lights a new dot on the board.
    await page.evaluate("runFor(2)");
    await page.key("keyDown", "b");
    const shown = await page.evaluate("runFor(0.3)");
    const heard = await page.evaluate("finish()");

    const inRide = (notches) => notches.filter((it) => it < 2 * 8 * 128).sort((a, b) => a - b);
    const expected = inRide([...onBoard, ...offBoard]);
    const dots = inRide(onBoard);
    assert.equal(shown.length, dots.length, "the board shows a snap for each spoke on each card");
    assert.equal(heard.length, expected.length, "each snap is heard once");
    heard.forEach((at, i) => {
      const due = heard[0] + ((expected[i] - expected[0]) * 48_000) / (8 * 128);
      assert.ok(Math.abs(at - due) <= 6, `snap ${i} is at sample ${at}, and is due at ${due}`);
    });
    dots.forEach((notch, i) => {
      const late = heard[expected.indexOf(notch)] - shown[i];
      assert.ok(0 <= late && late <= 4800, `snap ${i} is heard ${late} samples after it's shown`);
    });
    console.log(`ok: ${heard.length} snaps are each heard once, in rhythm, and within 0.1 s`);
  });
}

const fourCards = `${spokes}_0.6.0_1.6.0_2.6.0_3.6.0`;
await checkRide(fourCards, "Back", snapNotches([1440, 2144, 960, 512]), []);

// At 1:2, with the front wheel starting where its cards fall halfway between the seat stay's snaps.
// Much closer than that, and one would still be ringing as the next began.
const belted = `${spokes}-${spokes}_0.6.0_4.6.0_5.6.0_b0.676`;
const back = snapNotches([1440]);
const front = snapNotches([784, 1744], 676).map((notch) => 2 * notch);
await checkRide(belted, "Front", front, back);
await checkRide(belted, "Back", back, front);
