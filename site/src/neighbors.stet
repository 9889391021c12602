// How a computer player makes up her change.
import random { Rng }
import ./chain { Chain }
import ./memory { Memory }
import ./pattern { Change, Pattern, Sound, changes_to, from_letters, sound_count }

// With fewer sounds than this, a pattern has too little shape to tell a shift from a delay.
const fewest_sounds = 3

fn most_sounds(slots: Int) -> Int { slots / 2 + 1 }

// These are plain tunes on the beat, which are cut to the length of the bar.
const openings: List<Text> = ["S.C.C...S.C.", "K.K.C...K.C.", "S.S.C...S.C.", "S.K.C...K.C."]

pub type BarSize = Int where 6 <= it <= 12

pub fn choose_opening(slots: BarSize, edit rng: Rng) -> Pattern {
  claim result.size == slots

  tune = from_letters(openings[rng.below(openings.size)])
  List.filled_by(slots, slot => tune[slot])
}

// She draws a kind from `memory`'s hat, and then any pleasant change of that kind.
pub fn choose_change(chain: Chain, memory: Memory, edit rng: Rng) -> Change {
  claim result.fits(chain.latest())

  latest = chain.latest()
  previous = chain.before(max(chain.links.size - 1, 0))
  options = changes_to(latest).filter(change => is_pleasant(change, latest, previous))
  kind = rng.choice(memory.hat(options.map(change => change.kind())))
  of_kind = options.filter(change => change.kind() == kind)
  if of_kind.is_empty() { return change_first_slot(latest[0]) }
  of_kind[rng.below(of_kind.size)]
}

// A pleasant change leaves the bar neither bare nor crowded, and doesn't just undo the last one.
fn is_pleasant(change: Change, latest: [Sound?], previous: [Sound?]) -> Bool {
  if not change.fits(latest) { return false }
  changed = change.applied_to(latest)
  fewest_sounds <= sound_count(changed) <= most_sounds(latest.size) and changed != previous
}

// This is always possible, so she has something to play whatever she's handed.
fn change_first_slot(content: Sound?) -> Change {
  match content {
    none => :add(0, :stamp)
    some(:stamp) => :swap(0, :stamp, :clap)
    some(other) => :swap(0, other, :stamp)
  }
}
