// Runs the page's frames and its sound by a script's clock, for the scripts beside this file.

// This runs in the page. The sound goes to an offline context, which renders only when it's told.
export function holdClocks() {
  const rate = 48_000;
  const { suspend, resume } = OfflineAudioContext.prototype;
  const nextFrame = requestAnimationFrame;
  let now = 0, audio, recording, unanswered = 0;

  window.requestAnimationFrame = (draw) => nextFrame(() => draw((1000 * now) / rate));

  // Between these two calls, nothing reaches the audio thread: neither its script nor a message.
  let held = null;
  const whenFree = (work) => (held ? held.push(work) : work());
  window.holdSound = () => (held = []);
  window.freeSound = () => {
    const waiting = held;
    held = null;
    for (const work of waiting) work();
  };

  const { addModule } = Worklet.prototype;
  Worklet.prototype.addModule = function (...script) {
    return new Promise((resolve) => whenFree(() => resolve(addModule.apply(this, script))));
  };

  window.AudioContext = class extends OfflineAudioContext {
    constructor() {
      super(2, 8 * rate, rate);
      audio = this;
    }
    get state() { return "running"; }
  };

  window.AudioWorkletNode = class extends AudioWorkletNode {
    connect(target) {
      const post = this.port.postMessage.bind(this.port);
      this.port.postMessage = (...message) => whenFree(() => (unanswered++, post(...message)));
      this.port.addEventListener("message", () => unanswered--);
      window.isConnected = true;
      return super.connect(target);
    }
  };

  function renderUpToNow() {
    const paused = suspend.call(audio, (now - 1) / rate);
    if (recording) resume.call(audio); else recording = audio.startRendering();
    return paused;
  }

  // Runs frames for about `seconds`, and gives the time at which each new snap was shown. `lengths`
  // are the frames' in samples, and are uneven unless they're given.
  const shownAt = [];
  window.runFor = async (seconds, lengths = [768, 512, 1152]) => {
    const end = now + seconds * rate;
    for (let frame = 0; now < end; frame++) {
      now += lengths[frame % lengths.length];
      if (audio) await renderUpToNow();

      // The second frame has no time in it, and lets the page draw and the synth get its clip.
      await new Promise(nextFrame);
      do await new Promise(nextFrame); while (unanswered > 0);
      while (shownAt.length < document.querySelectorAll(".mark.snap").length) shownAt.push(now);
    }
    return shownAt;
  };

  // Gives the loudest sample between two times, in seconds. Call `finish` first.
  window.peakBetween = async (from, to) => {
    const sound = await recording;
    const peakOn = (channel) => sound.getChannelData(channel)
      .slice(from * rate, to * rate)
      .reduce((peak, sample) => Math.max(peak, Math.abs(sample)), 0);
    return Math.max(peakOn(0), peakOn(1));
  };

  // Gives the samples at which a loud sound begins, after 10 ms without one.
  window.finish = async () => {
    resume.call(audio);
    const onsets = [];
    let lastLoud = -Infinity;
    (await recording).getChannelData(0).forEach((sample, at) => {
      if (Math.abs(sample) < 0.1) return;
      if (at - lastLoud > rate / 100) onsets.push(at);
      lastLoud = at;
    });
    return onsets;
  };
}
