// Follows her taps as they come, to tell when her bar is over. The clock alone can't say, since she
// may be later than she has ever been measured. All times are from the start of the bar.
import ./hearing { Hearing, Tap }
import ./pattern { Pattern, Sound, changes_to }

// A sound is in time for its slot until half a slot after it's due.
pub fn slot_closes_at(slot: Int, slot_ms: Int, delay: Int) -> Int {
  delay + slot * slot_ms + (slot_ms + 1) / 2
}

// How long she may yet be playing, or none if she hasn't tapped in the bar at her usual delay.
// `heard` is what her taps would be heard as, if she stopped now.
pub fn plays_until(taps: [Tap], heard: Hearing, expected: [Sound?], usual_delay: Int) -> Int? {
  slot_ms = heard.grid.slot_ms
  bar = taps.filter(tap => 2 * (tap.at - usual_delay) >= -slot_ms)
  latest = try bar.map(tap => tap.at).max()

  // Whatever else these taps could be, they may be the start of the pattern, played late.
  var times: List<Int?> = [latest + 1, next_sound_by(bar, expected, slot_ms)]

  // Unless they're the pattern already, that may follow a late clap on the count.
  is_exact = heard.is_exactly(expected)
  if bar[0].sound == :clap and not is_exact {
    times.push(next_sound_after_count(bar, 1, expected, slot_ms, usual_delay))
  }

  if is_exact or heard.is_one_slip_from(expected) {
    times.push(slot_closes_at(expected.size - 1, slot_ms, heard.average_delay()))
  } else {
    // They make no sense as a whole bar, so they may be part of a late one that has a slip.
    for beats in 2..=3 {
      times.push(next_sound_after_count(bar, beats, expected, slot_ms, usual_delay))
    }

    for change in changes_to(expected) {
      times.push(next_sound_by(bar, change.applied_to(expected), slot_ms))
    }

    for stray in 0..bar.size {
      times.push(next_sound_by(bar[..stray] + bar[stray + 1..], expected, slot_ms))
    }
  }

  times.filter_map(time => time).max()
}

// If these taps are the start of `version` at some steady delay, and it has more sounds to come,
// this is when the next would be overdue.
fn next_sound_by(taps: [Tap], version: [Sound?], slot_ms: Int) -> Int? {
  var delays = List<Int>()
  for slot, content in version {
    sound = content else continue
    tap = taps.get(delays.size) else {
      steady = delays.filter(delay => delays.all(other => 2 * (other - delay).abs() <= slot_ms))
      return slot_closes_at(slot, slot_ms, try steady.max())
    }

    if tap.sound != sound { return none }
    delays.push(tap.at - slot * slot_ms)
  }

  none
}

// The same, if she's so late that the last `beats` of her count fall in the bar. One of them is
// then in its first beat.
fn next_sound_after_count(
  taps: [Tap],
  beats: Size,
  expected: [Sound?],
  slot_ms: Int,
  usual_delay: Int,
) -> Int? {
  first = try taps.first()
  if first.at >= slot_closes_at(1, slot_ms, usual_delay) { return none }
  count: Pattern = List.filled_by(2 * beats, slot => if slot % 2 == 0 { first.sound } else { none })
  next_sound_by(taps, count + expected, slot_ms)
}
