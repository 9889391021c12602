// How a computer player makes up her change.
import random { Rng }
import ./chain { Chain }
import ./memory { Memory }
import ./pattern { Change, Kind, Pattern, Sound, changes_to, from_letters, sound_count }

// With fewer sounds than this, a pattern has too little shape to tell a shift from a delay.
const fewest_sounds = 3

fn most_sounds(slots: Int) -> Int { slots / 2 + 1 }

// These are plain tunes on the beat, which are cut to the length of the bar.
const openings: List<Text> = ["S.C.C...S.C.", "K.K.C...K.C.", "S.S.C...S.C.", "S.K.C...K.C."]

pub type BarSize = Int where 6 <= it <= 12

pub fn choose_opening(slots: BarSize, edit rng: Rng) -> Pattern {
  claim result.size == slots

  tune = from_letters(openings[rng.below(openings.size)])
  List.filled_by(slots, slot => tune[slot])
}

// She draws a kind from `memory`'s hat. It may be one that the bar has no room for yet.
pub fn choose_kind(chain: Chain, memory: Memory, edit rng: Rng) -> Kind {
  options = pleasant_changes(chain)
  if options.is_empty() { return change_first_slot(chain.latest()[0]).kind() }
  rng.choice(memory.hat(options.map(change => change.kind()))) else panic("the hat is empty")
}

// She makes any pleasant change of the `wanted` kind, or else one that makes room for it.
pub fn choose_change(chain: Chain, wanted: Kind, edit rng: Rng) -> Change {
  claim result.fits(chain.latest())

  options = pleasant_changes(chain)
  for kind in [wanted, makes_room_for(wanted)] {
    of_kind = options.filter(change => change.kind() == kind)
    if rng.choice(of_kind) is some(change) { return change }
  }

  // The bar is too bare or too crowded even for a swap, and each of her options mends that.
  rng.choice(options) else change_first_slot(chain.latest()[0])
}

// If the only shift would undo the last change, it no longer does after a swap.
table makes_room_for(kind: Kind) -> Kind {
  :add            => :remove
  :remove         => :add
  :shift or :swap => :swap
}

fn pleasant_changes(chain: Chain) -> List<Change> {
  latest = chain.latest()
  previous = chain.before(max(chain.links.size - 1, 0))
  changes_to(latest).filter(change => is_pleasant(change, latest, previous))
}

// A pleasant change leaves the bar neither bare nor crowded, and doesn't just undo the last one.
fn is_pleasant(change: Change, latest: [Sound?], previous: [Sound?]) -> Bool {
  if not change.fits(latest) { return false }
  changed = change.applied_to(latest)
  fewest_sounds <= sound_count(changed) <= most_sounds(latest.size) and changed != previous
}

// This is always possible, so she has something to play whatever she's handed.
fn change_first_slot(content: Sound?) -> Change {
  match content {
    none => :add(0, :stamp)
    some(:stamp) => :swap(0, :stamp, :clap)
    some(other) => :swap(0, other, :stamp)
  }
}
