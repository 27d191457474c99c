#!/usr/bin/env node
// Opens the built page in Chromium, and listens to what reaches the speakers. The page tests can't
// hear, so this is what checks the way from a key press to the audio thread.
import { withPage } from "./chromium.mjs";

// This runs in the page. `peak` gives the loudest sample of the last two thirds of a second.
function tapSpeakers() {
  const connect = AudioNode.prototype.connect;
  AudioNode.prototype.connect = function (target) {
    const analyser = new AnalyserNode(this.context, { fftSize: 32768 });
    connect.call(this, analyser);
    window.peak = () => {
      const samples = new Float32Array(analyser.fftSize);
      analyser.getFloatTimeDomainData(samples);
      return Math.max(...samples.map(Math.abs));
    };
    return connect.call(this, target);
  };
}

await withPage("/", tapSpeakers, async ({ evaluate, waitUntil, key }) => {
  const clickMute = () => evaluate(`document.querySelector("button.sound").click()`);

  await key("keyDown", "p");
  await waitUntil("pedalling is heard", "window.peak?.() > 0.2");
  await clickMute();
  await waitUntil("Mute silences it", "peak() === 0");
  await clickMute();
  await waitUntil("Unmute brings it back", "peak() > 0.2");
  await key("keyUp", "p");
  await key("keyDown", "b");
  await waitUntil("a stopped wheel is silent", "peak() === 0");

  // A page test has no step for leaving the window, or for a screen reader's bare click.
  await waitUntil("the brake is held", `document.querySelector(".held") !== null`);
  await evaluate(`dispatchEvent(new Event("blur"))`);
  await waitUntil("leaving the window lets it go", `document.querySelector(".held") === null`);
  await evaluate(`document.querySelector(".controls .primary").click()`);
  await waitUntil(
    "a bare click on the pedal is one shove",
    `peak() > 0.2 && document.querySelector(".held") === null`,
  );
});

// The page tests see the remark that asks for a finger to be lifted. This hears that it's true.
await withPage("/", tapSpeakers, async ({ waitUntil, touch, middleOf }) => {
  const asksToLift = `document.querySelector(".remark").innerText.startsWith("Lift your finger")`;
  await touch("touchStart", await middleOf(".controls .primary"));
  await waitUntil(
    "a first touch is silent, and the page says why",
    `document.querySelector(".snap-rate").innerText > 50 && ${asksToLift} && !window.peak?.()`,
  );
  await touch("touchEnd");
  await waitUntil("lifting it starts the sound", `window.peak?.() > 0.2 && !${asksToLift}`);
}, { isPhone: true });
