// Her bar so far: what she has played in one repeat or offer. Times are in milliseconds from the
// start of the bar.
import ./hearing { Grid, Hearing, Tap, hear, hear_whole }
import ./pattern { Sound }

// She's counted in by "3, 2, 1".
pub const count_beats = 3

// Two hands that come down together make one sound.
const bounce_ms = 60

pub data Attempt {
  // Her taps since the page began to listen, a slot before the bar.
  taps: List<Tap> = [],
  // These go further back, in case she has come in early.
  taps_since_count: List<Tap> = [],
  // How long she may be playing, going by those taps. It's none until one of them is in the bar.
  plays_until: Int? = none,
  // What had been heard before her latest tap, if that was a landing.
  before_landing: Hearing? = none,
}

// Listening begins a slot early. If she's late, that takes in some of her taps on the count, which
// `hear` leaves out.
pub fn is_listened_for(tap: Tap, slot_ms: Int) -> Bool { tap.at >= -slot_ms }

pub fn Attempt.collect(edit self, tap: Tap, slot_ms: Int) {
  if tap.at >= -2 * count_beats * slot_ms { push_unless_bounce(edit @taps_since_count, tap) }
  if is_listened_for(tap, slot_ms) { push_unless_bounce(edit @taps, tap) }
}

fn push_unless_bounce(edit taps: List<Tap>, tap: Tap) {
  if taps.any(other => other.sound == tap.sound and (tap.at - other.at).abs() < bounce_ms) {
    return
  }

  taps.push(tap)
}

// This isn't what's judged, if she has landed: see `hear_judged`. If all her taps since the count
// began are just the pattern, it's the pattern. Otherwise only those that the page was listening
// for are read, since the rest may be taps on the count.
pub fn Attempt.hear_with_landings(self, expected: [Sound?], measured: Grid) -> Hearing {
  hear_whole(@taps_since_count, expected, measured.slot_ms)
    else hear(@taps, expected, measured.slot_ms, measured.delay)
}
