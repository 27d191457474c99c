#!/usr/bin/env node
// Catches a gliding page with a finger on the close-up, rests there, and swipes on. That may scroll
// the page or take hold of the wheel, but not both. A page test's page never glides.
import assert from "node:assert/strict";
import { setTimeout as sleep } from "node:timers/promises";
import { withPage } from "./chromium.mjs";

await withPage("/", () => {}, async ({ evaluate, waitUntil, touch }) => {
  // The page glides down the screen, so even a late finger finds the close-up at this point.
  const findCloseUp = () => evaluate(`{
    const box = document.querySelector(".close-up").getBoundingClientRect();
    ({ x: box.x + box.width / 2, y: Math.min(box.bottom - 20, 700) });
  }`);

  async function swipeOn(from, pixels) {
    const moves = [];
    for (let step = 1; step <= 8; step++) {
      moves.push(touch("touchMove", { x: from.x, y: from.y + (pixels * step) / 8 }));
      await sleep(16);
    }
    await Promise.all([...moves, touch("touchEnd")]);
  }

  await evaluate(`document.querySelector(".close-up").scrollIntoView({ block: "center" })`);
  await sleep(200);
  const first = await findCloseUp();
  await touch("touchStart", first);
  await swipeOn(first, 100);
  await sleep(30);

  const second = await findCloseUp();
  await touch("touchStart", second);
  await waitUntil("a still finger takes hold", `document.querySelector(".grabbed") !== null`);
  const before = await evaluate("scrollY");
  await swipeOn(second, -150);
  await waitUntil("the page is let go", `!document.querySelector("[data-pins-page=true]")`);
  await sleep(200);
  assert.equal(await evaluate("scrollY"), before, "a finger that has taken hold doesn't scroll");

  const margin = { x: 4, y: 300 };
  await touch("touchStart", margin);
  await swipeOn(margin, 100);
  await waitUntil("the next swipe scrolls", `scrollY < ${before}`);
}, { isPhone: true });
