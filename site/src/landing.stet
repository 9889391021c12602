// Landing on the next "1". It's natural to finish with a tap on the beat after the bar, and that
// mustn't spoil it. This is the whole rule: which taps are landings, what's judged after one, and
// what one does to the time of her verdict. `Turn.tap` has the claims about it.
import ./attempt { Attempt }
import ./hearing { Grid, Hearing, Tap, hear, hear_whole, slot_closes_at }
import ./pattern { Sound }

// Her next tap is a landing if her bar so far is within a slip of the pattern, and its last slot
// has ended: by the clock, at her measured delay and at its own. The result is then that bar, as it
// was heard.
pub fn heard_before_landing(
  attempt: Attempt,
  next: Tap,
  expected: [Sound?],
  measured: Grid,
) -> Hearing? {
  last_slot = measured.slots - 1
  if next.at < slot_closes_at(last_slot, measured.slot_ms, max(0, measured.delay)) { return none }
  heard = hear_judged(attempt, expected, measured)
  if next.at < slot_closes_at(last_slot, measured.slot_ms, heard.average_delay()) { return none }
  if heard.is_close_to(expected) { heard } else { none }
}

// Landings aren't judged, unless they complete the pattern.
pub fn hear_judged(attempt: Attempt, expected: [Sound?], measured: Grid) -> Hearing {
  before = attempt.before_landing else return attempt.hear_with_landings(expected, measured)
  if not may_complete_pattern(attempt, expected) { return before }
  completed_pattern(attempt, expected, measured) else before
}

// If her bar wasn't the pattern, what looks like a landing may be more of the pattern, played late.
// The page then waits for its next sound, however much of her count came first.
pub fn may_complete_pattern(attempt: Attempt, expected: [Sound?]) -> Bool {
  attempt.before_landing is some(before) and not before.is_exactly(expected)
}

// All her taps, landings too, if they're just the pattern, with or without the count.
fn completed_pattern(attempt: Attempt, expected: [Sound?], measured: Grid) -> Hearing? {
  if hear_whole(attempt.taps_since_count, expected, measured.slot_ms) is some(whole) {
    return whole
  }

  heard = hear(attempt.taps, expected, measured.slot_ms, measured.delay)
  if heard.is_exactly(expected) and heard.leaves_out_only_count(attempt.taps, measured.delay) {
    heard
  } else {
    none
  }
}

// A landing never brings her verdict forward, so after one the page waits as long as it meant to.
pub fn wait_kept_by_landing(attempt: Attempt) -> Int? {
  if attempt.before_landing is none { none } else { attempt.plays_until }
}
