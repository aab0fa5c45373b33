// Runs before the page does. The page gets an offline AudioContext, and its timers follow that
// context's clock, so a recording is the same however busy the machine is.
(() => {
  const rate = 48000;
  const tick = 8; // In milliseconds. It's a whole number of Web Audio's blocks.

  const realTimeout = setTimeout.bind(window);
  const settle = () => new Promise(done => realTimeout(done));
  const timers = new Map();
  let now = 0, lastTimer = 0;
  performance.now = () => now;
  window.clearTimeout = id => timers.delete(id);
  window.setTimeout = (run, delay = 0, ...args) => {
    timers.set(++lastTimer, { due: now + delay, run: () => run(...args) });
    return lastTimer;
  };

  async function runDueTimers() {
    for (const [id, timer] of timers) {
      if (timer.due > now) continue;
      timers.delete(id);
      timer.run();
      await settle();
    }
  }

  // As on a phone, nothing is heard unless the page asks for the sound to be resumed.
  let context, isAwake = false;
  window.AudioContext = function () { return context; };
  class Recorder extends OfflineAudioContext {
    get state() { return isAwake ? "running" : "suspended"; }
    async resume() { isAwake = true; }
    goOn() { super.resume(); }
  }

  // `clicks` has pairs of a time in seconds and a button's label. Returns each channel's samples,
  // as 32-bit floats in base64.
  window.record = async (clicks, seconds) => {
    while (!findButton("Mute")) {
      await runDueTimers();
      await settle();
    }

    context = new Recorder(2, seconds * rate, rate);
    const pauses = [];
    for (let at = 0; at + tick < seconds * 1000; at += tick) pauses.push(context.suspend(at / 1000));
    const rendering = context.startRendering();
    for (const pause of pauses) {
      await pause;
      await runDueTimers();
      while (clicks.length > 0 && clicks[0][0] * 1000 <= now) {
        const [, label] = clicks.shift();
        const button = findButton(label);
        if (!button) throw new Error(`there's no button "${label}"`);
        button.click();
        await settle();
      }

      now += tick;
      context.goOn();
    }

    const sound = await rendering;
    return [0, 1].map(channel => {
      const samples = sound.getChannelData(channel);
      if (!isAwake) samples.fill(0);
      return btoa(Array.from(new Uint8Array(samples.buffer), b => String.fromCharCode(b)).join(""));
    });
  };
})();
