// What the circle makes of her two bars: the repeat, and then the offer.
import ./hearing { Hearing }
import ./pattern { Change, Sound, are_one_edit_apart, change_between }

// She has `slipped` if she had the neighbor's change right, and just one other thing wrong.
pub type RepeatVerdict = caught | slipped | missed

pub type OfferVerdict = accepted(Change) | unchanged | muddled

// `latest` is the pattern that she had to repeat, and `change` is what was new in it.
pub fn judge_repeat(heard: Hearing, latest: [Sound?], change: Change) -> RepeatVerdict {
  claim (result == :caught) == heard.is_exactly(latest)

  // She's told that the change was right only when she was one slip from the pattern.
  claim if result == :slipped {
    heard.is_one_edit_from(latest) or heard.is_one_tap_over(latest)
  }

  // It's a miss just when she has the change itself wrong, or is further off than that.
  claim {
    has_change_wrong = any slot in 0..latest.size {
      change.touches(slot) and heard.pattern.get(slot) != some(latest[slot])
    }

    is_near =
      heard.is_exactly(latest) or heard.is_one_edit_from(latest) or heard.is_one_tap_over(latest)
    (result == :missed) == (has_change_wrong or not is_near)
  }

  if heard.is_exactly(latest) { return :caught }
  for slot, sound in latest {
    if change.touches(slot) and heard.pattern.get(slot) != some(sound) { return :missed }
  }

  if heard.is_one_slip_from(latest) { :slipped } else { :missed }
}

pub fn judge_offer(heard: Hearing, latest: [Sound?]) -> OfferVerdict {
  claim (result == :unchanged) == heard.is_exactly(latest)
  claim (result is :accepted(_))
    == (heard.stray_count() == 0 and are_one_edit_apart(latest, heard.pattern))

  // What's passed on is just what she played.
  claim if result is :accepted(change) {
    change.fits(latest) and change.applied_to(latest) == heard.pattern
  }

  if heard.is_exactly(latest) { return :unchanged }
  if heard.stray_count() != 0 { return :muddled }
  :accepted(change_between(latest, heard.pattern) else return :muddled)
}
