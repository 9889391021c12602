import ./fixtures { taps_of }
import ./pattern { from_letters }

// A slot is 320 ms, so the bar ends at 2,560 and its last slot closes at 2,400.
fn at_skip(letters: Str, delay: Int = 0) -> List<Tap> {
  taps_of(from_letters(letters), 320, delay: delay)
}

fn until(taps: [Tap], letters: Str, measured_delay: Int = 0) -> Int? {
  measured = Grid { slots: 8, slot_ms: 320, delay: measured_delay }
  plays_until(Attempt { taps }, from_letters(letters), measured)
}

test "taps that come before the bar at her measured delay say nothing" {
  expect until([], "S.C.K...") is none
  expect until(at_skip("C", delay: 339), "S.C.K...", measured_delay: 500) is none
  expect until(at_skip("C", delay: 340), "S.C.K...", measured_delay: 500) is not none
}

test "the pattern, or one slip from it, lasts to its last slot at the delay that it's heard with" {
  delay = each(0, 200, 900)
  played = each("S.C.K...", "S.C.C...", "..C.K...", "S.C.K..C", "S.C.....")
  expect until(at_skip(played, delay: delay), "S.C.K...") == 2400 + delay
}

test "the rests that a pattern begins with aren't taken for a delay" {
  expect until(at_skip("...CK.S."), "...CK.S.") == 2400
}

test "the start of the pattern is waited for, even if it's also one change, played in time" {
  expect until(at_skip("..C.C.C."), "C.C.C.C.") == 640 + 1920 + 160
  expect until(at_skip("C.C.C.C."), "C.C.C.K.") == 640 + 1920 + 160
}

test "a late start is waited for through a change, a stray tap or a count" {
  stray = Tap { sound: :stamp, at: 2000 }
  (taps, delay) = each(
    (at_skip("S.S.", delay: 1280), 1280),
    (at_skip("S.C.", delay: 1280) + [stray], 1280),
    (at_skip("C.S.C.", delay: 200), 840),
    (at_skip("C.C.S.C."), 1280),
    (at_skip("C.C.C.S.C."), 1920),
  )

  expect until(taps, "S.C.K..C") == delay + 1280 + 160
}

test "a bar that's no late start of anything near the pattern isn't waited for" {
  played = each("K.......", "K.K.C.C.", "S.K.C.C.", "S.C.C.S.", "CCCCCCCC")
  expect until(at_skip(played), "S.C.K...") is some(time) and time <= 2400
}

test "any tap may set the delay of a start, so long as the rest are within half a slot of it" {
  (expected, wobble) = (from_letters("S.C.K..C"), each(160, 161))
  taps = [
    Tap { sound: :stamp, at: 500 - wobble },
    Tap { sound: :clap, at: 500 + 640 },
    Tap { sound: :knees, at: 500 + 1280 + wobble },
  ]

  expect next_sound_by(taps, expected, 320) == if wobble == 160 { 2900 } else { none }
}

// That it isn't heard again at each tap is a claim of `plays_until`.
test "a crowded bar is over after its last tap" {
  taps = List.filled_by(12, index => Tap { sound: :clap, at: 200 * index })
  expect until(taps, "S.C.K...") == 2201
}
