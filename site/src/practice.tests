import ./fixtures { miss_of, play_in_practice, practice_at, read_taps, tap_in_practice, theos_swap }
import ./pattern { changes_to, from_letters, sound_count }
import ./settings { Pace }

// What she plays, in place of `S.C.K...`, to get each verdict.
table letters_for(verdict: RepeatVerdict) -> Str {
  :caught  => "S.C.K..."
  :slipped => "S.K.K..."
  :missed  => "S.C.C..."
}

fn skip_to_her_try(edit practice: Practice) {
  while practice.turn.part != :repeat { practice.finish_turn() }
}

// She plays her next bar, and the practice stops at its verdict.
fn make_try(edit practice: Practice, played: [Sound?], delay: Int = 0) {
  skip_to_her_try(edit practice)
  play_in_practice(edit practice, played, delay: delay)
  practice.finish_turn()
}

fn earn(edit practice: Practice, verdict: RepeatVerdict) {
  make_try(edit practice, from_letters(letters_for(verdict)))
  expect practice.turn.part is :review(_, given) and given == verdict
}

test "a miss, two catches, a miss, a slip and two catches are at steps 1, 1, 2, 3, 2, 2 and 3" {
  var practice = Practice(theos_swap, 0), tries = List<(Int, Int)>()
  for verdict in [RepeatVerdict.missed, :caught, :caught, :missed, :slipped, :caught, :caught] {
    expect practice.status == :playing
    earn(edit practice, verdict)
    tries.push((practice.step.number, practice.turn.slot_ms()))
  }

  expect tries == [(1, 480), (1, 480), (2, 320), (3, 320), (2, 320), (2, 320), (3, 320)]
  expect practice.status == :over
}

test "a slip stays at its step, even the last" {
  step = each(Step.all)
  var practice = practice_at(step)
  earn(edit practice, :slipped)
  practice.finish_turn()
  expect practice.step == step and practice.turn.part == :opening
}

test "at step 1 she's caught 300 ms late, or a beat early, and neither measures her delay" {
  delay = each(300, -960)
  var practice = Practice(theos_swap, 0, delay: Delay { measured: 0 })
  make_try(edit practice, theos_swap.after, delay: delay)
  expect practice.turn.part is :review(heard, :caught)
    and practice.turn.is_early_start(heard) == (delay < 0)
  expect practice.turn.measured_delay == 0
}

// In hundredths of a slot, from a beat and a half early to just under that much late.
type Lateness = Int where -300 <= it < 300

test "any version after is caught through a steady delay, at any step and pace" (
  before: [Sound?; 6],
  pick: u8,
  pace: Pace,
  step: Step,
  lateness: Lateness,
) {
  changes = changes_to(before)
  after = changes[Int(pick) % changes.size].applied_to(before)
  if sound_count(after) == 0 { return }
  var practice = practice_at(step, miss: Miss { before, after, child: :ada, pace })
  make_try(edit practice, after, delay: lateness * practice.turn.slot_ms() / 100)
  expect practice.turn.part is :review(_, :caught)
}

test "her measured delay is allowed for, so a very late player's count doesn't spoil her bar" {
  var practice = Practice(miss_of("S.C.K...", "S.C.K..C"), 0, delay: Delay { measured: 1500 })
  skip_to_her_try(edit practice)
  practice.tap(:clap, practice.turn.bar_starts_at() - 960 + 1500)
  var silent = copy practice
  silent.finish_turn()
  make_try(edit practice, from_letters("S.C.K..C"), delay: 1500)
  expect practice.turn.part is :review(_, :caught) and silent.status == :waiting
}

test "after a pause or a silent bar, the try starts over at the same step, with no taps" {
  step = each(Step.all)
  var practice = practice_at(step)
  for _ in 0..each(0..=3) { practice.finish_turn() }
  practice.tap(:clap, practice.turn.bar_starts_at())
  practice.pause()
  practice.resume(90_000)
  expect practice.status == :playing and practice.step == step
  expect practice.turn == Turn { ..practice_at(step).turn, starts_at: 90_000 }
}

test "a verdict stands if she pauses while it's given" {
  (verdict, next) = each((RepeatVerdict.caught, 3), (:slipped, 2), (:missed, 1))
  var practice = practice_at(:at_pace)
  earn(edit practice, verdict)
  practice.pause()
  practice.resume(90_000)
  expect practice.step.number == next and practice.turn.part == :opening
}

test "at step 2 a landing just before the next 1 is caught, and a tap in the last slot is a slip" {
  (last_at, verdict) = each((2420, RepeatVerdict.caught), (2540, :caught), (2380, :slipped))
  var practice = practice_at(:at_pace)
  skip_to_her_try(edit practice)
  start = practice.turn.bar_starts_at()
  tap_in_practice(edit practice, read_taps("S0 C640 K1280 S{last_at}"))
  practice.finish_turn()
  expect practice.turn.part is :review(_, given) and given == verdict
  expect practice.turn.starts_at == start + 2560
}
