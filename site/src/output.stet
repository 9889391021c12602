// The way out through Web Audio. Until it has been opened, or if the browser has none, it's silent.
import browser
import ./cues { Cue }
import ./synth { Voice, render, sample_rate }

// Cues that are scheduled reach the limiter through `fader`, and her own sounds go straight there.
data Graph {
  context: AudioContext,
  limiter: AudioNode,
  fader: GainNode,
  buffers: List<AudioBuffer>,
}

var graph: Graph? = none

pub fn context() -> AudioContext? { @graph?.context }

pub fn is_running() -> Bool { @graph?.context.state == some(:running) }

pub fn open() {
  if @graph is none and window.supports("AudioContext") { @graph = new_graph() }
}

pub fn ask_to_play() {
  if @graph is some(graph) and not is_running() { resume(graph.context) }
}

action resume(audio: AudioContext) {
  restart if running

  // If the browser refuses, the game goes on in silence, and the next press asks again.
  await audio.resume() catch _ {}
}

// `seconds` is a time on the audio clock.
pub fn start_at(cue: Cue, seconds: F64) {
  if @graph is some(graph) { graph.source_for(cue, graph.fader).start(max(seconds, 0.0)) }
}

pub fn start_now(cue: Cue) -> AudioBufferSourceNode? {
  opened = try @graph
  source = opened.source_for(cue, opened.limiter)
  source.start(0.0)
  source
}

// The fade takes a few milliseconds, so that it doesn't click. Later cues get a fader of their own.
pub fn fade_out() {
  if edit @graph is some(graph) {
    graph.fader.gain.set_target_at_time(0.0, graph.context.current_time, 0.005)
    graph.fader = new_fader(graph.context, graph.limiter)
  }
}

fn new_graph() -> Graph {
  audio = AudioContext(latency_hint: :interactive)

  // This keeps sounds that land together from clipping.
  limiter = DynamicsCompressorNode(audio, threshold: -6, knee: 6, ratio: 12, attack: 0.002)
  limiter.connect(audio.destination)
  buffers = Voice.all.map(voice => buffer_of(render(voice)))
  Graph { context: audio, limiter, fader: new_fader(audio, limiter), buffers }
}

fn new_fader(audio: AudioContext, limiter: AudioNode) -> GainNode {
  fader = GainNode(audio)
  fader.connect(limiter)
  fader
}

fn buffer_of(samples: [F64]) -> AudioBuffer {
  buffer = AudioBuffer(length: samples.size, sample_rate: sample_rate)
  buffer.copy_to_channel(samples.map(value => F32(value)), 0)
  buffer
}

fn Graph.source_for(self, cue: Cue, destination: AudioNode) -> AudioBufferSourceNode {
  buffer = @buffers[Int(cue.voice)]
  source = AudioBufferSourceNode(@context, buffer: buffer, detune: 100.0 * cue.pitch)
  volume = GainNode(@context, gain: cue.volume)
  panner = StereoPannerNode(@context, pan: cue.pan)
  source.connect(volume)
  volume.connect(panner)
  panner.connect(destination)
  source
}
