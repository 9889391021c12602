// Follows her taps as they come, to tell when her bar is over. The clock alone can't say, since she
// may be later than she has ever been measured. All times are from the start of the bar.
import ./attempt { Attempt, count_beats }
import ./hearing { Grid, Hearing, Tap, hear, hear_whole, is_on_time, slot_closes_at }
import ./landing { hear_judged, may_complete_pattern, wait_kept_by_landing }
import ./pattern { Pattern, Sound, changes_to }

// Whether these taps are the sounds of `pattern` before the slot `next`, in order and `delay` late,
// with none a quarter of a slot out.
pub spec fn is_steady_start(
  taps: [Tap],
  pattern: [Sound?],
  next: Int,
  slot_ms: Int,
  delay: Int,
) -> Bool {
  0 <= next <= pattern.size
    and taps.size == pattern[..next].count(slot => slot is not none)
    and every slot in 0..next {
      pattern[slot] is none
        or (taps.get(pattern[..slot].count(it => it is not none)) is some(tap)
          and pattern[slot] == tap.sound
          and is_on_time(tap, slot, slot_ms, delay))
    }
}

// Whether `until` leaves time for her next sound, if these taps are a steady start of `pattern`.
pub spec fn awaits_next_sound(until: Int?, taps: [Tap], pattern: [Sound?], slot_ms: Int) -> Bool {
  every delay: Int {
    every next in 0..pattern.size {
      if not taps.is_empty()
          and pattern[next] is not none
          and is_steady_start(taps, pattern, next, slot_ms, delay) {
        until is some(time) and 4 * (time - delay - next * slot_ms) >= slot_ms
      }
    }
  }
}

// How long she may yet be playing, or none if she hasn't tapped in the bar at her measured delay.
pub fn plays_until(attempt: Attempt, expected: [Sound?], measured: Grid) -> Int? {
  spec followed = attempt.taps.filter(tap => 2 * (tap.at - measured.delay) >= -measured.slot_ms)
  claim (result is none) == followed.is_empty()
  claim awaits_next_sound(result, followed, expected, measured.slot_ms)

  // No count and bar come to this many taps, and hearing them all again at each would be slow.
  claim if followed.size > 3 + expected.size { hear never called and hear_whole never called }

  in_bar = attempt.taps.filter(tap => not measured.is_before_bar(tap))
  latest_tap = try in_bar.map(tap => tap.at).max()
  at_least = latest_of([latest_tap + 1, wait_kept_by_landing(attempt)])
  if in_bar.size > count_beats + expected.size { return at_least }

  heard = hear_judged(attempt, expected, measured)
  latest_of([
    at_least,
    // Whatever else these taps could be, they may be the start of the pattern, played late.
    next_sound_by(in_bar, expected, measured.slot_ms),
    next_sound_after_count(in_bar, most_late_beats(attempt, heard, expected), expected, measured),
    if heard.is_close_to(expected) {
      slot_closes_at(expected.size - 1, measured.slot_ms, heard.average_delay())
    } else {
      next_sound_with_slip(in_bar, expected, measured.slot_ms)
    },
  ])
}

fn latest_of(times: [Int?]) -> Int? { times.filter_map(time => time).max() }

// How many beats of her count may be among her taps in the bar. There are none if she has been
// heard to play the pattern. If she's a slip from it and hasn't landed, there may be one, and
// otherwise any number.
fn most_late_beats(attempt: Attempt, heard: Hearing, expected: [Sound?]) -> Size {
  if heard.is_exactly(expected) { return 0 }
  if heard.is_close_to(expected) and not may_complete_pattern(attempt, expected) {
    1
  } else {
    count_beats
  }
}

// If these taps are the start of `version` at some steady delay, and it has more sounds to come,
// this is when the next would be overdue.
fn next_sound_by(taps: [Tap], version: [Sound?], slot_ms: Int) -> Int? {
  claim awaits_next_sound(result, taps, version, slot_ms)

  var delays = List<Int>()
  for slot, content in version {
    invariant delays.size == version[..slot].count(it => it is not none)
    invariant every delay: Int {
      every next in 0..version.size {
        if version[next] is not none and is_steady_start(taps, version, next, slot_ms, delay) {
          slot <= next and every found in delays { -slot_ms < 4 * (found - delay) < slot_ms }
        }
      }
    }

    sound = content else continue
    tap = taps.get(delays.size) else {
      steady = delays.filter(delay => delays.all(other => 2 * (other - delay).abs() <= slot_ms))
      return slot_closes_at(slot, slot_ms, try steady.max())
    }

    if tap.sound != sound { return none }
    delays.push(tap.at - slot * slot_ms)
  }

  none
}

// The same, if she's so late that up to `most_beats` of her count fall in the bar. One of them is
// then in its first beat.
fn next_sound_after_count(
  taps: [Tap],
  most_beats: Size,
  expected: [Sound?],
  measured: Grid,
) -> Int? {
  first = try taps.first()
  if first.at >= slot_closes_at(1, measured.slot_ms, measured.delay) { return none }
  var version: Pattern = expected, times = List<Int?>()
  for _ in 0..most_beats {
    version = [some(first.sound), none] + version
    times.push(next_sound_by(taps, version, measured.slot_ms))
  }

  latest_of(times)
}

// The same, for taps that make no sense as a whole bar, and so may be part of a late one that has a
// change or a stray tap.
fn next_sound_with_slip(taps: [Tap], expected: [Sound?], slot_ms: Int) -> Int? {
  with_change =
    changes_to(expected).map(change => next_sound_by(taps, change.applied_to(expected), slot_ms))
  with_stray = List.filled_by(
    taps.size,
    stray => next_sound_by(taps[..stray] + taps[stray + 1..], expected, slot_ms),
  )
  latest_of(with_change + with_stray)
}
