// listen.py adds this to the page. It records the page's sound offline, and moves the page's clock
// in step with the recording.
{
  const rate = 44100, frameMs = 40, lengthMs = 10000;
  const clock = takeOverClock(), recordingStartsAt = clock.now;

  // What she presses, and when. The limiter fades in, so her clap isn't the first sound.
  const presses = {
    1000: "Join the circle", 1400: "Clap", 4000: "Pause", 4520: "Stamp", 5000: "Carry on",
  };

  // A page test can't choose a layout. This is S in a Russian one, and then H in Dvorak.
  const keys = { 6000: { key: "ы", code: "KeyS" }, 6400: { key: "h", code: "KeyJ" } };

  const recorder = new OfflineAudioContext(2, (lengthMs / 1000) * rate, rate);
  const carryOn = recorder.resume.bind(recorder);
  Object.defineProperty(recorder, "state", { value: "running" });
  window.AudioContext = function () { return recorder; };

  async function record() {
    while (!button("Clap")) await clock.drawFrame();
    const stops = [];
    for (let ms = 0; ms < lengthMs; ms += frameMs) stops.push([ms, recorder.suspend(ms / 1000)]);
    const recording = recorder.startRendering();
    for (const [ms, stopped] of stops) {
      await stopped;
      clock.now = recordingStartsAt + ms;
      if (presses[ms]) await press(presses[ms]);
      if (keys[ms]) button("Clap").dispatchEvent(new KeyboardEvent("keydown", { ...keys[ms], bubbles: true }));
      await settle();
      await clock.drawFrame();
      await carryOn();
    }

    return recording;
  }

  // When each clap, knee slap or stamp begins. The ticks and the bells are quieter than these.
  function loudSounds(recording) {
    const left = recording.getChannelData(0), right = recording.getChannelData(1), starts = [];
    left.forEach((sample, index) => {
      const ms = Math.round((1000 * index) / rate);
      const isNew = starts.length == 0 || ms - starts.at(-1) > 150;
      if (isNew && Math.hypot(sample, right[index]) > 0.55) starts.push(ms);
    });

    return starts;
  }

  window.loudSoundsHeard = record().then(loudSounds);
}
