// Follows the audio device's clock, to start each cue there at its time on the page's clock.
import browser
import ./cues { Cue }
import ./output

// The gap between the audio clock and the page's is kept as it is until it has drifted by this many
// seconds. Otherwise the beat would wobble.
const largest_drift = 0.03

// If the audio clock seems to take a longer step than this, it's the page that has stalled.
const longest_step = 0.2

// It's `gap` seconds ahead of the page's clock, and moves a buffer of about `step` seconds at a
// time.
data AudioClock { gap: F64, step: F64 }

var clock: AudioClock? = none

// The cues that are waiting for that clock to be measured.
var waiting: List<Cue> = []

pub fn page_seconds() -> F64 { window.performance.now() / 1000.0 }

fn read_gap(context: AudioContext) -> F64 { context.current_time - page_seconds() }

pub fn start_on_time(cue: Cue) {
  context = output.context() else return

  // Between its steps the audio clock falls behind, and it may take two at once. That isn't drift.
  if @clock is some(clock)
      and not measure_clock.running
      and (read_gap(context) - clock.gap).abs() <= largest_drift + 2.0 * clock.step {
    return start(cue, clock.gap)
  }

  @waiting.push(cue)
  measure_clock(context)
}

// The audio clock is only right just after a step, and it takes none until the device has started.
action measure_clock(context: AudioContext) {
  skip if running

  stood_at = context.current_time
  while context.current_time == stood_at { _ = await Window.next_frame() }
  step = min(context.current_time - stood_at, longest_step)

  // It may be partway through that step, so it's read once more.
  var gap = read_gap(context)
  _ = await Window.next_frame()
  gap = max(gap, read_gap(context))
  if @clock is some(was) and (gap - was.gap).abs() <= largest_drift { gap = was.gap }
  @clock = AudioClock { gap, step }

  // Any whose time has passed are left out, or they would all come at once.
  for cue in replace(edit @waiting, []) {
    if F64(cue.at) / 1000.0 >= page_seconds() { start(cue, gap) }
  }
}

fn start(cue: Cue, gap: F64) { output.start_at(cue, F64(cue.at) / 1000.0 + gap) }

pub fn drop_waiting() {
  measure_clock.stop()
  @waiting = []
}
