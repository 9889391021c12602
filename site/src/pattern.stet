// A pattern is one bar of body sounds, and a change is one of the four edits that the game allows.
import json { Json }

pub table Sound is Json | label: Str | noun: Str {
  clap                  | "Clap"     | "clap"
  knees                 | "Knees"    | "knee slap"
  stamp                 | "Stamp"    | "stamp"
}

// Each slot lasts half a beat, and holds a sound or a rest.
pub type Pattern = List<Sound?>

pub type Kind = add | remove | shift | swap
pub Kind is Json

pub type Change =
  | add(slot: Int, sound: Sound)
  | remove(slot: Int, sound: Sound)
  | shift(from: Int, to: Int, sound: Sound)
  | swap(slot: Int, was: Sound, sound: Sound)

pub fn Change.kind(self) -> Kind {
  match self {
    :add(_, _) => :add
    :remove(_, _) => :remove
    :shift(_, _, _) => :shift
    :swap(_, _, _) => :swap
  }
}

pub fn Change.touches(self, slot: Int) -> Bool {
  match self {
    :add(at, _) | :remove(at, _) | :swap(at, _, _) => slot == at
    :shift(from, to, _) => slot == from or slot == to
  }
}

// The rule of the circle, stated without the code's help. The bars are equally long, and either one
// slot differs (a sound was added, removed or swapped), or one sound has stepped into the rest
// beside it.
pub spec fn are_one_edit_apart(before: [Sound?], after: [Sound?]) -> Bool {
  before.size == after.size and any slot in 0..before.size {
    differ_only_at(before, after, slot) or differ_by_a_step_at(before, after, slot)
  }
}

spec fn differ_only_at(before: [Sound?], after: [Sound?], slot: Int) -> Bool {
  every other in 0..before.size { (before[other] != after[other]) == (other == slot) }
}

spec fn differ_by_a_step_at(before: [Sound?], after: [Sound?], slot: Int) -> Bool {
  slot + 1 < before.size
    and (before[slot] is none) != (before[slot + 1] is none)
    and after[slot] == before[slot + 1]
    and after[slot + 1] == before[slot]
    and every other in 0..before.size {
      other == slot or other == slot + 1 or before[other] == after[other]
    }
}

pub fn sound_count(pattern: [Sound?]) -> Int { pattern.count(slot => slot is not none) }

fn holds(pattern: [Sound?], slot: Int, content: Sound?) -> Bool {
  0 <= slot < pattern.size and pattern[slot] == content
}

pub fn Change.fits(self, pattern: [Sound?]) -> Bool {
  match self {
    :add(slot, _) => holds(pattern, slot, none)
    :remove(slot, sound) => holds(pattern, slot, sound)
    :shift(from, to, sound) =>
      holds(pattern, from, sound) and holds(pattern, to, none) and (to - from).abs() == 1
    :swap(slot, was, sound) => holds(pattern, slot, was) and sound != was
  }
}

pub fn Change.applied_to(self, pattern: [Sound?]) -> Pattern {
  proved require @fits(pattern)
  claim are_one_edit_apart(pattern, result)
  claim every slot in 0..pattern.size { @touches(slot) == (pattern[slot] != result[slot]) }

  var changed: Pattern = pattern
  match self {
    :add(slot, sound) | :swap(slot, _, sound) => changed[slot] = sound
    :remove(slot, _) => changed[slot] = none
    :shift(from, to, sound) => {
      changed[from] = none
      changed[to] = sound
    }
  }

  changed
}

// Works out which single change leads from one pattern to another, if any does.
pub fn change_between(before: [Sound?], after: [Sound?]) -> Change? {
  claim (result is not none) == are_one_edit_apart(before, after)
  claim if result is some(change) { change.fits(before) and change.applied_to(before) == after }

  if before.size != after.size { return none }
  differs = List.filled_by(before.size, at => before[at] != after[at])
  first = try differs.find_where(it => it)
  last = try differs.find_last_where(it => it)
  if last == first { return change_in_slot(first, before[first], after[first]) }
  if last != first + 1 or before[first] != after[last] or before[last] != after[first] {
    return none
  }

  match (before[first], before[last]) {
    (some(sound), none) => :shift(first, last, sound)
    (none, some(sound)) => :shift(last, first, sound)
    else => none
  }
}

fn change_in_slot(slot: Int, before: Sound?, after: Sound?) -> Change? {
  match (before, after) {
    (none, some(sound)) => :add(slot, sound)
    (some(sound), none) => :remove(slot, sound)
    (some(was), some(sound)) => :swap(slot, was, sound)
    (none, none) => none
  }
}

// Every change that could be made to a pattern.
pub fn changes_to(pattern: [Sound?]) -> List<Change> {
  claim every change in result { change.fits(pattern) }

  var candidates = List<Change>()
  for slot in 0..pattern.size {
    for sound in Sound.all {
      candidates.push(:add(slot, sound))
      candidates.push(:remove(slot, sound))
      candidates.push(:shift(slot, slot - 1, sound))
      candidates.push(:shift(slot, slot + 1, sound))
      for was in Sound.all { candidates.push(:swap(slot, was, sound)) }
    }
  }

  candidates.filter(change => change.fits(pattern))
}

// Reads a pattern such as "S.C.KKC.", in which each sound is its initial and a dot is a rest.
pub fn from_letters(letters: Str) -> Pattern {
  letters.bytes.map(letter => Sound.all.first_where(sound => sound.label[0] == letter))
}
