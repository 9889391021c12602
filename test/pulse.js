// pulse.py adds this to the page. It plays a game on a made-up pair of clocks, and notes when each
// sound would come out. As in Chromium, the audio clock stands still until the device starts, then
// fills two buffers at once, and from there on moves a whole buffer at a time.
window.playGame = async ({ bufferMs, startUpMs, outageMs }) => {
  const frameMs = 17, sounds = [];
  const clock = takeOverClock();
  let startsAt, firstBeatAt;

  const audio = new OfflineAudioContext(2, 1, 44100);
  const buffersFilled = () => (clock.now < startsAt ? 0 : Math.floor((clock.now - startsAt) / bufferMs) + 2);
  let filled = 0;
  Object.defineProperty(audio, "state", { value: "running" });
  Object.defineProperty(audio, "currentTime", { get: () => (filled * bufferMs) / 1000 });
  window.AudioContext = function () {
    startsAt = clock.now + startUpMs;
    return audio;
  };

  // A sound that's started after its time comes out as soon as it can. Only a tick is this short.
  AudioBufferSourceNode.prototype.start = function (when) {
    const at = startsAt + 1000 * Math.max(when, audio.currentTime) - 2 * bufferMs;
    if (when > 0) sounds.push({ at: at - firstBeatAt, isTick: this.buffer.duration < 0.1 });
  };

  async function wait(ms) {
    for (const end = clock.now + ms; clock.now < end; ) {
      clock.now += frameMs;
      filled = Math.max(filled, buffersFilled());
      await clock.drawFrame();
    }
  }

  // The sounds that follow this press, timed from the first beat, which is `leadMs` after it.
  async function listen(label, ms, leadMs = 0) {
    firstBeatAt = clock.now + leadMs;
    await press(label);
    await wait(ms);
    return sounds.splice(0);
  }

  // An opening and a change, and the count for her repeat, in which she claps once.
  const game = await listen("Join the circle", 11600);
  await press("Clap");
  await wait(3500);
  game.push(...sounds.splice(0));

  await press("Pause");
  await wait(1000);
  const playback = await listen("Mina started it", 3500, 150);

  // The device may drop out while she's paused, which stops its clock.
  startsAt += outageMs;
  await wait(1000 + outageMs);
  return { game, playback, "carrying on": await listen("Carry on", 8000) };
};
