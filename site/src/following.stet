// Follows her taps as they come, to tell when her bar is over. The clock alone can't say, since she
// may be later than she has ever been measured. All times are from the start of the bar.
import ./attempt { count_beats }
import ./hearing { Hearing, Tap, is_on_time }
import ./pattern { Pattern, Sound, changes_to }

// A sound is in time for its slot until half a slot after it's due.
pub fn slot_closes_at(slot: Int, slot_ms: Int, delay: Int) -> Int {
  delay + slot * slot_ms + (slot_ms + 1) / 2
}

// Whether these taps are the sounds of `pattern` before the slot `next`, in order and `delay` late,
// with none a quarter of a slot out.
pub spec fn is_steady_start(
  taps: [Tap],
  pattern: [Sound?],
  next: Int,
  slot_ms: Int,
  delay: Int,
) -> Bool {
  0 <= next <= pattern.size
    and taps.size == pattern[..next].count(slot => slot is not none)
    and every slot in 0..next {
      pattern[slot] is none
        or (taps.get(pattern[..slot].count(it => it is not none)) is some(tap)
          and pattern[slot] == tap.sound
          and is_on_time(tap, slot, slot_ms, delay))
    }
}

// Whether `until` leaves time for her next sound, if these taps are a steady start of `pattern`.
pub spec fn awaits_next_sound(until: Int?, taps: [Tap], pattern: [Sound?], slot_ms: Int) -> Bool {
  every delay: Int {
    every next in 0..pattern.size {
      if not taps.is_empty()
          and pattern[next] is not none
          and is_steady_start(taps, pattern, next, slot_ms, delay) {
        until is some(time) and 4 * (time - delay - next * slot_ms) >= slot_ms
      }
    }
  }
}

// How long she may yet be playing, or none if she hasn't tapped in the bar at her usual delay.
// `has_landed` says that her latest tap came after a bar that was over, and `hear_so_far` gives
// what her taps would be heard as, if she stopped now.
pub fn plays_until(
  taps: [Tap],
  expected: [Sound?],
  slot_ms: Int,
  usual_delay: Int,
  has_landed: Bool,
  hear_so_far: fn() -> Hearing,
) -> Int? {
  spec in_bar = taps.filter(tap => 2 * (tap.at - usual_delay) >= -slot_ms)
  claim (result is none) == in_bar.is_empty()
  claim awaits_next_sound(result, in_bar, expected, slot_ms)

  bar = taps.filter(tap => 2 * (tap.at - usual_delay) >= -slot_ms)
  latest = try bar.map(tap => tap.at).max()

  // No count and bar come to this many taps, and hearing them all again at each would be slow.
  if bar.size > count_beats + expected.size { return latest + 1 }

  // Whatever else these taps could be, they may be the start of the pattern, played late.
  var times: List<Int?> = [latest + 1, next_sound_by(bar, expected, slot_ms)]

  // Unless they're the pattern already, that may follow a late tap on the count.
  heard = hear_so_far()
  is_exact = heard.is_exactly(expected)
  if not is_exact {
    times.push(next_sound_after_count(bar, 1, expected, slot_ms, usual_delay))
  }

  // If they don't make a bar, or go on after it, more of her count may be among them.
  is_close = heard.is_close_to(expected)
  if not is_exact and (not is_close or has_landed) {
    for beats in 2..=count_beats {
      times.push(next_sound_after_count(bar, beats, expected, slot_ms, usual_delay))
    }
  }

  if is_close {
    times.push(slot_closes_at(expected.size - 1, slot_ms, heard.average_delay()))
  } else {
    // They make no sense as a whole bar, so they may be part of a late one that has a slip.
    for change in changes_to(expected) {
      times.push(next_sound_by(bar, change.applied_to(expected), slot_ms))
    }

    for stray in 0..bar.size {
      times.push(next_sound_by(bar[..stray] + bar[stray + 1..], expected, slot_ms))
    }
  }

  times.filter_map(time => time).max()
}

// If these taps are the start of `version` at some steady delay, and it has more sounds to come,
// this is when the next would be overdue.
fn next_sound_by(taps: [Tap], version: [Sound?], slot_ms: Int) -> Int? {
  claim awaits_next_sound(result, taps, version, slot_ms)

  var delays = List<Int>()
  for slot, content in version {
    invariant delays.size == version[..slot].count(it => it is not none)
    invariant every delay: Int {
      every next in 0..version.size {
        if version[next] is not none and is_steady_start(taps, version, next, slot_ms, delay) {
          slot <= next and every found in delays { -slot_ms < 4 * (found - delay) < slot_ms }
        }
      }
    }

    sound = content else continue
    tap = taps.get(delays.size) else {
      steady = delays.filter(delay => delays.all(other => 2 * (other - delay).abs() <= slot_ms))
      return slot_closes_at(slot, slot_ms, try steady.max())
    }

    if tap.sound != sound { return none }
    delays.push(tap.at - slot * slot_ms)
  }

  none
}

// The same, if she's so late that the last `beats` of her count fall in the bar. One of them is
// then in its first beat.
fn next_sound_after_count(
  taps: [Tap],
  beats: Size,
  expected: [Sound?],
  slot_ms: Int,
  usual_delay: Int,
) -> Int? {
  first = try taps.first()
  if first.at >= slot_closes_at(1, slot_ms, usual_delay) { return none }
  count: Pattern = List.filled_by(2 * beats, slot => if slot % 2 == 0 { first.sound } else { none })
  next_sound_by(taps, count + expected, slot_ms)
}
