// Plays cues through Web Audio. It's a port, so that a test can listen in.
import browser
import ./cues { Cue }
import ./synth { Voice, render, sample_rate }

pub port Speaker {
  // A browser allows sound only after a click or a key press, so call this from one.
  wake()

  // Plays the cue at its time on the page's clock.
  play(cue: Cue)

  // Silences every cue that `play` has been given, whether or not it has begun.
  hush()

  // Plays it as soon as possible.
  play_now(cue: Cue)
}

// The audio clock is read in coarse steps, so the gap between it and the page's is kept as it is
// until it has drifted by this many seconds. Otherwise the beat would wobble.
const largest_drift = 0.03

// Cues that are scheduled reach the limiter through `fader`, and her own sounds go straight there.
data Output {
  context: AudioContext,
  limiter: AudioNode,
  fader: GainNode,
  buffers: List<AudioBuffer>,
}

var output: Output? = none
var clock_gap = 0.0

pub data WebSpeaker {}

pub WebSpeaker is Speaker {
  fn wake(self) { switch_on() }
  fn play(self, cue: Cue) { start(cue, audio_time(cue.at), can_be_hushed: true) }
  fn hush(self) { fade_out() }
  fn play_now(self, cue: Cue) { start(cue, 0.0) }
}

fn switch_on() {
  if @output is none and window.supports("AudioContext") { @output = open_output() }
  if @output is some(output) and output.context.state != :running { resume(output.context) }
}

fn audio_time(page_ms: Int) -> F64 {
  open = @output else return 0.0
  gap = open.context.current_time - window.performance.now() / 1000.0
  if (gap - @clock_gap).abs() > largest_drift { @clock_gap = gap }
  max(F64(page_ms) / 1000.0 + @clock_gap, 0.0)
}

// The fade takes a few milliseconds, so that it doesn't click. Later cues get a fader of their own.
fn fade_out() {
  if edit @output is some(open) {
    open.fader.gain.set_target_at_time(0.0, open.context.current_time, 0.005)
    open.fader = new_fader(open.context, open.limiter)
  }
}

fn new_fader(context: AudioContext, limiter: AudioNode) -> GainNode {
  fader = GainNode(context)
  fader.connect(limiter)
  fader
}

action resume(context: AudioContext) {
  restart if running

  // If the browser refuses, the game goes on in silence, and the next press asks again.
  await context.resume() catch _ {}
}

fn open_output() -> Output {
  context = AudioContext(latency_hint: :interactive)

  // This keeps sounds that land together from clipping.
  limiter = DynamicsCompressorNode(context, threshold: -6, knee: 6, ratio: 12, attack: 0.002)
  limiter.connect(context.destination)
  buffers = Voice.all.map(voice => buffer_of(render(voice)))
  Output { context, limiter, fader: new_fader(context, limiter), buffers }
}

fn buffer_of(samples: [F64]) -> AudioBuffer {
  buffer = AudioBuffer(length: samples.size, sample_rate: sample_rate)
  buffer.copy_to_channel(samples.map(value => F32(value)), 0)
  buffer
}

fn start(cue: Cue, when: F64, can_be_hushed: Bool = false) {
  open = @output else return
  context = open.context
  buffer = open.buffers[Int(cue.voice)]
  source = AudioBufferSourceNode(context, buffer: buffer, detune: 100.0 * cue.pitch)
  volume = GainNode(context, gain: cue.volume)
  panner = StereoPannerNode(context, pan: cue.pan)
  source.connect(volume)
  volume.connect(panner)
  if can_be_hushed { panner.connect(open.fader) } else { panner.connect(open.limiter) }
  source.start(when)
}
