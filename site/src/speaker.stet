// Plays cues through Web Audio. It's a port, so that a test can listen in.
import browser
import ./cues { Cue }
import ./synth { Voice, render, sample_rate }

pub port Speaker {
  // A browser allows sound only after a click or a key press, so call this from one. It takes back
  // any earlier tap that the browser wouldn't let sound.
  wake()

  // A touch counts as a press only when the finger lifts, and not at all if it's canceled.
  end_touch(was_lifted: Bool)

  // Plays the cue at its time on the page's clock.
  play(cue: Cue)

  // Silences every cue that `play` has been given, whether or not it has begun.
  hush()

  // Plays it as soon as possible.
  play_now(cue: Cue)
}

// The gap between the audio clock and the page's is kept as it is until it has drifted by this many
// seconds. Otherwise the beat would wobble.
const largest_drift = 0.03

// If the audio clock seems to take a longer step than this, it's the page that has stalled.
const longest_step = 0.2

// It's `gap` seconds ahead of the page's clock, and moves a buffer of about `step` seconds at a
// time.
data AudioClock { gap: F64, step: F64 }

// Cues that are scheduled reach the limiter through `fader`, and her own sounds go straight there.
data Output {
  context: AudioContext,
  limiter: AudioNode,
  fader: GainNode,
  buffers: List<AudioBuffer>,
}

var output: Output? = none
var clock: AudioClock? = none

// The cues that are waiting for that clock to be measured.
var waiting: List<Cue> = []

// A tap that was made while the output wasn't running, and would come out as soon as it does.
data Unheard { source: AudioBufferSourceNode, made_at: F64 }

var unheard: List<Unheard> = []

// Taps within this many seconds go together, as when two fingers land, so both can still be heard.
const together = 0.25

pub data WebSpeaker {}

pub WebSpeaker is Speaker {
  fn wake(self) { switch_on() }

  fn end_touch(self, was_lifted: Bool) {
    if was_lifted { ask_to_play() } else { drop_unheard(0.0) }
  }

  fn play(self, cue: Cue) { schedule(cue) }
  fn hush(self) { fade_out() }
  fn play_now(self, cue: Cue) { play_tap(cue) }
}

fn switch_on() {
  if @output is none and window.supports("AudioContext") { @output = open_output() }
  drop_unheard(together)
  ask_to_play()
}

fn ask_to_play() {
  if @output is some(output) and output.context.state != :running { resume(output.context) }
}

fn play_tap(cue: Cue) {
  open = @output else return
  source = source_for(cue, open, open.limiter)
  source.start(0.0)
  if open.context.state != :running { @unheard.push(Unheard { source, made_at: page_seconds() }) }
}

// Stops each tap that has waited this many seconds for the output to run.
fn drop_unheard(waited: F64) {
  if @output?.context.state == some(:running) { @unheard = [] }
  latest = page_seconds() - waited
  for tap in @unheard.filter(tap => tap.made_at <= latest) { tap.source.stop() }
  @unheard.retain(tap => tap.made_at > latest)
}

fn page_seconds() -> F64 { window.performance.now() / 1000.0 }

fn read_gap(context: AudioContext) -> F64 { context.current_time - page_seconds() }

fn schedule(cue: Cue) {
  context = (@output else return).context

  // Between its steps the audio clock falls behind, and it may take two at once. That isn't drift.
  if @clock is some(clock)
      and not measure_clock.running
      and (read_gap(context) - clock.gap).abs() <= largest_drift + 2.0 * clock.step {
    return start(cue, clock.gap)
  }

  @waiting.push(cue)
  measure_clock(context)
}

// The audio clock is only right just after a step, and it takes none until the device has started.
action measure_clock(context: AudioContext) {
  skip if running

  stood_at = context.current_time
  while context.current_time == stood_at { _ = await Window.next_frame() }
  step = min(context.current_time - stood_at, longest_step)

  // It may be partway through that step, so it's read once more.
  var gap = read_gap(context)
  _ = await Window.next_frame()
  gap = max(gap, read_gap(context))
  if @clock is some(was) and (gap - was.gap).abs() <= largest_drift { gap = was.gap }
  @clock = AudioClock { gap, step }

  // Any whose time has passed are left out, or they would all come at once.
  for cue in replace(edit @waiting, []) {
    if F64(cue.at) / 1000.0 >= page_seconds() { start(cue, gap) }
  }
}

// The fade takes a few milliseconds, so that it doesn't click. Later cues get a fader of their own.
fn fade_out() {
  measure_clock.stop()
  @waiting = []
  if edit @output is some(open) {
    open.fader.gain.set_target_at_time(0.0, open.context.current_time, 0.005)
    open.fader = new_fader(open.context, open.limiter)
  }
}

fn new_fader(context: AudioContext, limiter: AudioNode) -> GainNode {
  fader = GainNode(context)
  fader.connect(limiter)
  fader
}

action resume(context: AudioContext) {
  restart if running

  // If the browser refuses, the game goes on in silence, and the next press asks again.
  await context.resume() catch _ {}
}

fn open_output() -> Output {
  context = AudioContext(latency_hint: :interactive)

  // This keeps sounds that land together from clipping.
  limiter = DynamicsCompressorNode(context, threshold: -6, knee: 6, ratio: 12, attack: 0.002)
  limiter.connect(context.destination)
  buffers = Voice.all.map(voice => buffer_of(render(voice)))
  Output { context, limiter, fader: new_fader(context, limiter), buffers }
}

fn buffer_of(samples: [F64]) -> AudioBuffer {
  buffer = AudioBuffer(length: samples.size, sample_rate: sample_rate)
  buffer.copy_to_channel(samples.map(value => F32(value)), 0)
  buffer
}

fn start(cue: Cue, gap: F64) {
  open = @output else return
  source_for(cue, open, open.fader).start(max(F64(cue.at) / 1000.0 + gap, 0.0))
}

fn source_for(cue: Cue, open: Output, destination: AudioNode) -> AudioBufferSourceNode {
  context = open.context
  buffer = open.buffers[Int(cue.voice)]
  source = AudioBufferSourceNode(context, buffer: buffer, detune: 100.0 * cue.pitch)
  volume = GainNode(context, gain: cue.volume)
  panner = StereoPannerNode(context, pan: cue.pan)
  source.connect(volume)
  volume.connect(panner)
  panner.connect(destination)
  source
}
