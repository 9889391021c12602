import ./fixtures { taps_of }
import ./hearing { Tap, hear }
import ./pattern { from_letters }

// The neighbor has just shifted the clap from slot 2 to slot 3.
const latest = from_letters("S..CK.K.")
const shift = Change.shift(2, 3, :clap)

fn hearing_of(letters: Str, extra: [Tap] = []) -> Hearing {
  taps = taps_of(from_letters(letters), 300, delay: 220) + extra
  hear(taps.sorted_by(tap => tap.at), latest, 300, 0)
}

test "a repeat is caught, missed, or right about the change and wrong elsewhere" {
  expect judge_repeat(hearing_of("S..CK.K."), latest, shift) == :caught
  expect judge_repeat(hearing_of("S.C.K.K."), latest, shift) == :missed
  expect judge_repeat(hearing_of("S.CCK.K."), latest, shift) == :missed
  expect judge_repeat(hearing_of("S..CK.C."), latest, shift) == :slipped
}

test "an offer has to have exactly one change" {
  expect judge_offer(hearing_of("S..CK.KC"), latest) == :accepted(:add(7, :clap))
  expect judge_offer(hearing_of("...CK.K."), latest) == :accepted(:remove(0, :stamp))
  expect judge_offer(hearing_of("S..CK.K."), latest) == :unchanged
  expect judge_offer(hearing_of("C..CK.KC"), latest) == :muddled
}

test "a stray tap spoils a repeat and an offer" {
  stray = [Tap { sound: :clap, at: 230 }]
  expect judge_repeat(hearing_of("S..CK.K.", extra: stray), latest, shift) == :slipped
  expect judge_offer(hearing_of("S..CK.KC", extra: stray), latest) == :muddled
}

test "after a removal, a repeat that's further off than one slip is a miss" {
  (removal, shorter) = (Change.remove(6, :knees), from_letters("S.C.C..."))
  verdicts = ["K.......", "K.K.K...", "S.C.K..."].map(letters => {
    taps = taps_of(from_letters(letters), 300, delay: 220)
    judge_repeat(hear(taps, shorter, 300, 220), shorter, removal)
  })

  expect verdicts == [RepeatVerdict.missed, :missed, :slipped]
}

test "one stray tap is one slip wherever it falls, and a second slip makes a miss" {
  // These are just before the stamp, just after it, and after the bar.
  stray = Tap { sound: :knees, at: each(190, 250, 3000) }
  second = Tap { sound: :clap, at: 2030 }
  expect judge_repeat(hearing_of("S..CK.K.", extra: [stray]), latest, shift) == :slipped
  expect judge_repeat(hearing_of("S..CK.K.", extra: [stray, second]), latest, shift) == :missed
  expect judge_repeat(hearing_of("S..CK.C.", extra: [stray]), latest, shift) == :missed
}
