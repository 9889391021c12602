// listen.py adds this to the page. It records the page's sound offline, and moves the page's clock
// in step with the recording, so the result doesn't depend on how fast the machine is.
{
  const rate = 44100, frameMs = 40, lengthMs = 10000;

  // The two clocks don't start together in a real page either.
  const clockGapMs = 70000;

  // What she presses, and when. The limiter fades in, so her clap isn't the first sound.
  const presses = {
    1000: "Join the circle", 1400: "Clap", 4000: "Pause", 4520: "Stamp", 5000: "Carry on",
  };

  // A page test can't choose a layout. This is S in a Russian one, and then H in Dvorak.
  const keys = { 6000: { key: "ы", code: "KeyS" }, 6400: { key: "h", code: "KeyJ" } };

  const recorder = new OfflineAudioContext(2, (lengthMs / 1000) * rate, rate);
  const carryOn = recorder.resume.bind(recorder);
  Object.defineProperty(recorder, "state", { value: "running" });
  window.AudioContext = function () { return recorder; };

  let now = clockGapMs, awaitingFrame = [];
  performance.now = () => now;
  Object.defineProperty(Event.prototype, "timeStamp", { get: () => now });
  window.requestAnimationFrame = (callback) => awaitingFrame.push(callback);

  const settle = () => new Promise((resolve) => setTimeout(resolve));
  const button = (label) =>
    [...document.querySelectorAll("button")].find((it) => it.textContent.startsWith(label));

  async function drawFrame() {
    for (const callback of awaitingFrame.splice(0)) callback(now);
    await settle();
  }

  async function record() {
    while (!button("Clap")) await drawFrame();
    const stops = [];
    for (let ms = 0; ms < lengthMs; ms += frameMs) stops.push([ms, recorder.suspend(ms / 1000)]);
    const recording = recorder.startRendering();
    for (const [ms, stopped] of stops) {
      await stopped;
      now = clockGapMs + ms;
      if (presses[ms]) button(presses[ms]).click();
      if (keys[ms]) button("Clap").dispatchEvent(new KeyboardEvent("keydown", { ...keys[ms], bubbles: true }));
      await settle();
      await drawFrame();
      await carryOn();
    }

    return recording;
  }

  // When each clap, knee slap or stamp begins. The ticks and the bells are quieter than these.
  function loudSounds(recording) {
    const left = recording.getChannelData(0), right = recording.getChannelData(1), starts = [];
    left.forEach((sample, index) => {
      const ms = Math.round((1000 * index) / rate);
      const isNew = starts.length == 0 || ms - starts.at(-1) > 150;
      if (isNew && Math.hypot(sample, right[index]) > 0.55) starts.push(ms);
    });

    return starts;
  }

  window.loudSoundsHeard = record().then(loudSounds);
}
