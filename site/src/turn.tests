import ./fixtures { play_in_turn, tap_in_turn, taps_of, taps_on_count }
import ./pattern { Pattern, changes_to, from_letters, sound_count }

const expected = from_letters("C.C.S...")

// At this pace a slot is 400 ms, so a beat is 800 ms and the bar is 3,200 ms.
fn turn_for(part: Part) -> Turn { Turn { part, starts_at: 1000, pace: :stroll, bar: :usual } }

// In hundredths of a slot.
type Lateness = Int where 0 <= it <= 500
type Wobble = Int where -24 <= it <= 24

// Every pattern of this length that has three sounds or more, all on the beat. They're the ones
// that a late count can be mistaken for a part of.
fn on_the_beat(bar: Bar) -> List<Pattern> {
  var patterns: List<Pattern> = [[]]
  for _ in 0..bar.slots / 2 {
    patterns =
      patterns.flat_map(start => ["C.", "K.", "S.", ".."].map(it => start + from_letters(it)))
  }

  patterns.filter(pattern => sound_count(pattern) >= 3)
}

// --- A turn's timing ---

test "a child's turn is two beats of lead-in and a bar" {
  turn = turn_for(:change)
  expect turn.bar_starts_at() == 2600 and turn.ends_at() == 5800
  expect [2599, 2600, 3000].map(now => turn.slot_at(now)) == [-1, 0, 1]
}

test "a slow turn's slots are half as long again, and its count and its listening go by them" {
  var turn = Turn { ..turn_for(:repeat), is_slow: true }
  expect Pace.all.map(pace => Turn { ..turn, pace }.slot_ms()) == [600, 480, 375]
  expect turn.bar_starts_at() == 5800 and turn.ends_at() == 11_800
  for (sound, at) in [(Sound.clap, -3601), (:stamp, -3600), (:clap, -601), (:stamp, -600)] {
    turn.tap(sound, 5800 + at, expected)
  }

  expect turn.attempt.taps.map(tap => tap.at) == [-600]
  expect turn.attempt.taps_since_count.map(tap => tap.at) == [-3600, -601, -600]
}

test "being early is allowed for up to three quarters of a slot, and being late always is" {
  turns = [-301, -300, 0, 5000].map(measured_delay => Turn { ..turn_for(:offer), measured_delay })
  expect turns.map(turn => turn.allows_for_measured_delay()) == [false, true, true, true]
}

// --- Which taps are collected ---

test "taps during the count, after the end or in a child's turn are only noise" {
  var hers = turn_for(:offer), theirs = turn_for(:change)
  for now in [3400, 3799, 3800, 8200] { hers.tap(:clap, now, expected) }
  theirs.tap(:clap, 3000, expected)
  expect hers.attempt.taps == [Tap { sound: :clap, at: -400 }] and theirs.attempt.taps.is_empty()
}

test "a sound in the last slot is heard at her measured delay, whatever came before it" {
  measured_delay = each(0, 200, 201, 1000)
  var turn = Turn { ..turn_for(:offer), measured_delay }
  play_in_turn(edit turn, from_letters(each("K.......", "C.C.S...", "SSSSSS..")), expected)
  at = 2800 + measured_delay + 199
  turn.tap(:knees, 4200 + at, expected)
  expect turn.attempt.taps.last() == Tap { sound: :knees, at }
}

test "one sound from both hands is one tap, but two sounds are two" {
  var turn = turn_for(:repeat)
  turn.tap(:clap, 4200, expected)
  turn.tap(:clap, 4230, expected)
  turn.tap(:stamp, 4240, expected)
  expect turn.attempt.taps == [Tap { sound: :clap, at: 0 }, Tap { sound: :stamp, at: 40 }]
}

test "the same sound is a bounce after 59 ms, and a second tap after 60" {
  var turn = turn_for(:repeat)
  for now in [4200, 4259, 4260] { turn.tap(:clap, now, expected) }
  expect turn.attempt.taps.map(tap => tap.at) == [0, 60]
}

test "at Sprint, a hurried clap after a dragged one is still collected" {
  var turn = Turn { ..turn_for(:repeat), pace: :sprint }
  for at in [62, 250 - 62] { turn.tap(:clap, turn.bar_starts_at() + at, expected) }
  expect turn.attempt.taps.map(tap => tap.at) == [62, 188]
}

// --- The end of her turn ---

test "her turn has a beat to spare until she plays, and is longer if she begins late" {
  var turn = turn_for(:repeat)
  expect turn.bar_starts_at() == 4200 and turn.ends_at() == 8200
  play_in_turn(edit turn, expected, expected, delay: 1700)
  expect turn.listens_until() == 4200 + 1700 + 3000 and turn.ends_at() == 9000
}

test "at any pace and length, the pattern ends her turn on the beat after her last slot is over" (
  slots: [Sound?; 12],
  wobbles: [Wobble; 12],
  pace: Pace,
  bar: Bar,
  is_slow: Bool,
  lateness: Lateness,
) {
  asked = slots[..bar.slots]
  if sound_count(asked) == 0 { return }
  var late = Turn { ..turn_for(:offer), pace, bar, is_slow }, punctual = copy late
  (start, slot_ms) = (late.bar_starts_at(), late.slot_ms())
  off_by = wobbles.map(wobble => (wobble * slot_ms).floor_div(100))
  tap_in_turn(edit punctual, taps_of(asked, slot_ms, wobbles: off_by), asked)
  expect punctual.ends_at() == start + bar.slots * slot_ms

  // She has to begin before the circle waits.
  delay = lateness * slot_ms / 100
  first_slot = asked.find_where(content => content is not none) else 0
  if first_slot * slot_ms + delay >= (bar.slots + 2) * slot_ms { return }
  play_in_turn(edit late, asked, asked, delay: delay)
  var end = start + bar.slots * slot_ms
  while 2 * (end - start - delay) < (2 * bar.slots - 1) * slot_ms { end += 2 * slot_ms }
  expect late.ends_at() == end and late.hear_judged(asked).is_exactly(asked)
}

test "every change to these patterns ends her turn with the bar, or is heard whole if she's late" {
  asked = from_letters(each("S.C.K...", "S.C.C...", "K.K.C..S", "...CK.S.", "SK.C.SKC"))
  for change in changes_to(asked) {
    for (delay, ends_at) in [(0, 7400), (200, 7400), (201, 8200), (900, 8200), (1500, 9000)] {
      var turn = turn_for(:offer)
      played = change.applied_to(asked)
      play_in_turn(edit turn, played, asked, delay: delay)
      expect turn.hear_judged(asked).is_exactly(played) and turn.ends_at() == ends_at
    }
  }
}

test "in a short bar too, a change in time ends her turn with the bar, unless it may be a count" {
  // The second of each pair is also a late tap on the count, and all but the last of the first.
  (letters, waits) = each(
    ("S.C.C.", some("S.S.C.")),
    ("K.K.C.", some("K.K.K.")),
    ("S.S.C.", some("S.S.S.")),
    ("S.K.C.", none),
  )

  asked = from_letters(letters)
  for change in changes_to(asked) {
    var turn = Turn { ..turn_for(:offer), bar: :short }
    played = change.applied_to(asked)
    play_in_turn(edit turn, played, asked)
    expect turn.ends_at() == 4200 + if waits.map(from_letters) == played { 3200 } else { 2400 }
  }
}

test "a change that's also the start of the pattern, played late, waits to see which it is" {
  asked = from_letters("C.C.C.C.")
  var turn = turn_for(:offer)
  play_in_turn(edit turn, from_letters("..C.C.C."), asked)
  expect turn.ends_at() == 8200 and turn.hear_judged(asked).is_exactly(from_letters("..C.C.C."))
  turn.tap(:clap, 7400, asked)
  expect turn.ends_at() == 8200 and turn.hear_judged(asked).is_exactly(asked)
}

test "however long she drums, her turn ends within a bar and a beat of her first tap" {
  asked = from_letters("C.......")
  var turn = turn_for(:repeat)
  for beat in 0..40 { turn.tap(:clap, 4200 + 800 * beat, asked) }
  expect turn.ends_at() == 8200
}

// --- Tapping along with the count ---

test "whichever sound she counts with, a steady bar is the pattern up to nearly three slots late" {
  set_time_limit(120s)
  (bar, sound, delay) = (each(Bar.short, Bar.usual), each(Sound.all), each(0, 599, 600, 800, 1090))
  for asked in on_the_beat(bar) {
    var turn = Turn { ..turn_for(:offer), bar }
    tap_in_turn(edit turn, taps_on_count(sound, 3, turn.slot_ms(), delay), asked)
    play_in_turn(edit turn, asked, asked, delay: delay)

    // With the count in the bar, three even sounds like it are the very taps of an added fourth.
    is_tie = delay >= 600 and asked == [some(sound), none].repeat(3) + [none, none]
    expect turn.hear_judged(asked).is_exactly(asked) or is_tie
  }
}

table renamed(sound: Sound) -> Sound {
  :clap  => :knees
  :knees => :stamp
  :stamp => :clap
}

// From the count's "1" to a beat after the bar, in tenths of a slot.
type Tenths = Int where -20 <= it <= 80

test "no sound is special: renaming them all changes neither her turn's end nor what's heard" (
  slots: [Sound?; 6],
  presses: [(Sound, Tenths); 5],
) {
  others = slots.map(content => content.map(renamed))
  var turn = Turn { ..turn_for(:offer), bar: :short }, other = copy turn
  for (sound, tenths) in presses.sorted_by(press => press.1) {
    turn.tap(sound, 4200 + 40 * tenths, slots)
    other.tap(renamed(sound), 4200 + 40 * tenths, others)
    expect other.listens_until() == turn.listens_until()
    expect other.hear_judged(others).matches == turn.hear_judged(slots).matches
  }
}

// --- Landing on the next "1" ---

test "landing on her next 1 isn't judged, even if she's late and the verdict is still to come" {
  (delay, measured_delay) = each((0, 0), (250, 0), (250, 250), (900, 0), (900, 900))
  var turn = Turn { ..turn_for(:repeat), measured_delay }
  play_in_turn(edit turn, expected, expected, delay: delay)
  played = copy turn
  turn.tap(:clap, 7400 + delay, expected)
  expect turn == played
}

// Whether `played`, and then `landing` on the next "1", are the very taps of `asked` played late,
// after any count, which ends a beat before it.
fn is_late_pattern(played: [Sound?], landing: Sound, asked: [Sound?]) -> Bool {
  taps = played + [some(landing)] + asked.map(_ => none)
  for late in 1..=asked.size {
    is_count = List.filled_by(late, slot => taps[slot] is none or late - slot >= 2).all(it => it)
    if is_count and taps[late..late + asked.size] == asked { return true }
  }

  false
}

// She plays `asked`, or each change to it, with her first slot `hurry` early, and lands.
fn expect_landings_to_be_excused(
  asked: [Sound?],
  turn: Turn,
  landing: Sound,
  off: Int,
  hurry: Int,
) {
  start = turn.bar_starts_at() + turn.measured_delay
  var versions = changes_to(asked).map(change => change.applied_to(asked))
  versions.push(asked)
  for played in versions {
    var hers = turn
    taps = taps_of(played, turn.slot_ms(), delay: turn.measured_delay, wobbles: [-hurry, -hurry])
    tap_in_turn(edit hers, taps, asked)
    (before, ends_at) = (hers.hear_judged(asked), hers.ends_at())
    lands_at = start + turn.bar_ms() + off
    is_heard = lands_at < hers.listens_until()
    hers.tap(landing, lands_at, asked)
    heard = hers.hear_judged(asked)
    expect before.is_exactly(played) and hers.ends_at() >= ends_at
    if is_heard and played != asked and is_late_pattern(played, landing, asked) {
      expect heard.is_exactly(asked)
    } else {
      expect heard == before
    }
  }
}

test "no landing spoils a pattern on the beat or any change to it, unless it makes the pattern" {
  set_time_limit(120s)
  (landing, off, hurry) = (each(Sound.all), each(-40, 40), each(0, 20))
  for asked in on_the_beat(:short) {
    expect_landings_to_be_excused(
      asked,
      Turn { ..turn_for(:offer), bar: :short },
      landing,
      off,
      hurry,
    )
  }
}

// In milliseconds from the next "1".
type Landing = Int where -60 <= it <= 60

test "at any pace or measured delay, no landing spoils any pattern, or any change to it" (
  slots: [Sound?; 8],
  pace: Pace,
  lateness: Lateness,
  landing: Sound,
  off: Landing,
) {
  if sound_count(slots) < 3 { return }
  turn = Turn { ..turn_for(:offer), pace, measured_delay: lateness * pace.slot_ms / 100 }
  expect_landings_to_be_excused(slots, turn, landing, off, 0)
}
