import ./fixtures { taps_of }
import ./pattern { changes_to, from_letters }

const slot_ms = 300

// Just under a quarter of a slot.
type Wobble = Int where -74 <= it <= 74
type Delay = Int where -300 <= it <= 5000

fn hear_letters(played: Str, expected: Str, delay: Int, measured_delay: Int = 0) -> Hearing {
  hear(
    taps_of(from_letters(played), slot_ms, delay: delay),
    from_letters(expected),
    slot_ms,
    measured_delay,
  )
}

test "a steady delay is not a change, even one of half a slot or of several" {
  delay = each(-120, 0, 149, 150, 151, 300, 600, 1950)
  heard = hear_letters("S.C.KKC.", "S.C.KKC.", delay)
  expect heard.is_exactly(from_letters("S.C.KKC."))
  expect heard.average_delay() == delay
}

test "one late sound among punctual ones is a shift" {
  expect hear_letters(".SC.K...", "S.C.K...", 0).pattern == from_letters(".SC.K...")
  expect hear_letters("S.C..K..", "S.C.K...", 450).pattern == from_letters("S.C..K..")
}

test "her measured delay tells which of three even claps she left out" {
  expect hear_letters("..C.C...", "C.C.C...", 0).pattern == from_letters("..C.C...")
  late = hear_letters("C.C.....", "C.C.C...", 600, measured_delay: 580)
  expect late.pattern == from_letters("C.C.....")
}

test "a second tap in a slot is a stray, so pressing every key catches nothing" {
  expected = from_letters("S.C.")
  taps = [
    Tap { sound: :stamp, at: 0 },
    Tap { sound: :clap, at: 600 },
    Tap { sound: :knees, at: 600 },
  ]
  heard = hear(taps, expected, slot_ms, 0)
  expect heard.matches == [some(0), none, some(1), none]
  expect heard.stray_count() == 1 and not heard.is_exactly(expected)
}

test "a tap exactly between two slots fills only one" {
  grid = Grid { slots: 2, slot_ms, delay: 0 }
  expect match_taps([Tap { sound: :clap, at: 150 }], grid).matches == [none, some(0)]
}

test "a slot closes just as a tap would be heard in the next, even if its length is odd" {
  expect slot_closes_at(7, 320, 0) == 2400 and slot_closes_at(1, 375, 10) == 573
}

test "no taps are heard as a bar of rests" {
  heard = hear([], from_letters("S.C."), slot_ms, 40)
  expect heard.pattern == from_letters("....") and heard.average_delay() == 40
}

test "the average delay evens out her wobbles" {
  expected = from_letters("S.C.K.")
  taps = taps_of(expected, slot_ms, delay: 100, wobbles: [-30, 0, 60, 0, 0])
  expect hear(taps, expected, slot_ms, 0).average_delay() == 110
}

test "any one change is heard as itself, through any delay" (
  slots: [Sound?; 8],
  delay: Delay,
  wobbles: [Wobble; 8],
  pick: u8,
) {
  if sound_count(slots) < 2 { return }
  changes = changes_to(slots)
  played = changes[pick % changes.size].applied_to(slots)
  taps = taps_of(played, slot_ms, delay: delay, wobbles: wobbles.map(wobble => Int(wobble)))
  expect hear(taps, slots, slot_ms, delay).is_exactly(played)
}

type Time = Int where 0 <= it <= 3000

test "delaying any taps at all, however untidy, changes nothing that's heard" (
  slots: [Sound?; 6],
  presses: [(Sound, Time); 4],
  delay: Delay,
) {
  early = presses.map(((sound, at)) => Tap { sound, at })
  late = presses.map(((sound, at)) => Tap { sound, at: at + delay })
  expect hear(late, slots, slot_ms, delay).matches == hear(early, slots, slot_ms, 0).matches
}

test "a tap over a slot before her own bar is on the count, and a later one is a stray" {
  (delay, expected) = (each(0, 330), from_letters("S.C.K..."))
  played = taps_of(expected, slot_ms, delay: delay)
  on_count = hear([Tap { sound: :clap, at: delay - 301 }] + played, expected, slot_ms, delay)
  expect on_count.is_exactly(expected) and on_count.taps == played
  too_late = hear([Tap { sound: :clap, at: delay - 300 }] + played, expected, slot_ms, delay)
  expect too_late.stray_count() == 1
}

test "a sound that she adds at the start of the bar isn't taken for the count" {
  expect hear_letters("C.C.K.S.", "..C.K.S.", each(0, 330, 900)).pattern == from_letters("C.C.K.S.")
}

test "only a delay that puts a tap squarely on a slot is tried, so this is heard as a shift" {
  expected = from_letters("C.....KC")
  taps = [
    Tap { sound: :clap, at: -40 },
    Tap { sound: :knees, at: 2112 },
    Tap { sound: :clap, at: 2760 },
  ]
  expect match_taps(taps, Grid { slots: 8, slot_ms: 400, delay: -100 }).is_exactly(expected)
  expect hear(taps, expected, 400, each(0, -100)).is_exactly(from_letters("C....K.C"))
}

// How many things are wrong with the taps at this delay, worked out plainly.
fn faults_at(taps: [Tap], expected: [Sound?], delay: Int) -> Int {
  var heard: Pattern = expected.map(_ => none), strays = 0, on_count = 0
  for tap in taps {
    slot = (tap.at - delay + slot_ms / 2).floor_div(slot_ms)
    if tap.at - delay < -slot_ms { on_count += 1 }
    if heard.get(slot) is some(none) { heard[slot] = tap.sound } else { strays += 1 }
  }

  if heard == expected and strays == on_count { return min(strays, 1) }
  if strays == 0 and changes_to(expected).any(change => change.applied_to(expected) == heard) {
    return 1
  }

  var faults = 2 + strays
  for slot, sound in expected {
    if heard[slot] != sound { faults += 1 }
  }

  faults
}

test "untidy taps are read with the fewest faults, and a tie goes to the delay nearest her measured one" (
  slots: [Sound?; 6],
  presses: [(Sound, Time); 4],
) {
  taps = presses.map(((sound, at)) => Tap { sound, at })
  var ranks = List<(Int, Int)>()
  for tap in taps {
    for slot in 0..6 {
      delay = tap.at - slot * slot_ms
      ranks.push((faults_at(taps, slots, delay), delay.abs()))
    }
  }

  chosen = hear(taps, slots, slot_ms, 0).grid.delay
  expect ranks.min() == (faults_at(taps, slots, chosen), chosen.abs())
}
