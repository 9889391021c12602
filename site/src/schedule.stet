// Sends cues to the speaker a little ahead of the clock, each of them once.
import ./clock { longest_gap_ms }
import ./cues { Cue }
import ./speaker { Speaker }

// The speaker needs this much warning to start a sound on time.
pub const warning_ms = 150

// Sounds are sent this far ahead, so that no gap that the game plays through makes one late.
const lookahead_ms = longest_gap_ms + warning_ms

// Her turn can end sooner than it was scheduled to. The ticks that were sent past its end are still
// right, but the next turn's other cues have yet to be sent, so the two are counted apart.
var ticks_sent_until = 0
var others_sent_until = 0

pub fn restart() {
  @ticks_sent_until = clock.now
  @others_sent_until = clock.now
}

pub fn begin_turn(starts_at: Int) { @others_sent_until = starts_at }

// `cues` are all those of a turn or a playback, which lasts until `ends_at`.
pub fn send_nearly_due(cues: [Cue], ends_at: Int) {
  until = min(clock.now + lookahead_ms, ends_at)
  for cue in cues {
    sent_until = if cue.voice == :tick { @ticks_sent_until } else { @others_sent_until }
    if sent_until < cue.at <= until { Speaker.play(cue) }
  }

  // A frame can be stamped a little before the click that it follows.
  @ticks_sent_until = max(@ticks_sent_until, until)
  @others_sent_until = max(@others_sent_until, until)
}

// This is for the last turn before the clock stops, whose bells would otherwise never be sent.
pub fn send_all_bells(cues: [Cue]) {
  for cue in cues {
    if cue.voice == :bell { Speaker.play(cue) }
  }
}
