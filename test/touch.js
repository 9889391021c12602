// touch.py adds this to the page. It listens in real time to what Web Audio puts out, and names each
// stamp and clap. A stamp is loud once the samples are smoothed, and a clap is loud in their changes.
{
  const connect = AudioNode.prototype.connect;
  window.heard = [];

  function listenTo(node) {
    const audio = node.context, analyser = new AnalyserNode(audio, { fftSize: 32768 });
    const samples = new Float32Array(analyser.fftSize), lastAt = { stamp: -1, clap: -1 };
    let listenedUntil = 0;
    connect.call(node, analyser);
    setInterval(() => {
      const now = audio.currentTime;
      analyser.getFloatTimeDomainData(samples);
      let smooth = 0;
      for (let index = 1; index < samples.length; index++) {
        const at = now - (samples.length - index) / audio.sampleRate;
        smooth += (samples[index] - smooth) / 100;
        if (at < listenedUntil - 0.05) continue;
        const change = samples[index] - samples[index - 1];
        for (const [name, isLoud] of [["stamp", Math.abs(smooth) > 0.08], ["clap", Math.abs(change) > 0.06]]) {
          if (!isLoud || at - lastAt[name] < 0.3) continue;
          lastAt[name] = at;
          heard.push(name);
        }
      }

      listenedUntil = now;
    }, 20);
  }

  AudioNode.prototype.connect = function (target) {
    if (target instanceof AudioDestinationNode) listenTo(this);
    return connect.call(this, target);
  };
}
