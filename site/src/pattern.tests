fn between(before: Str, after: Str) -> Change? {
  change_between(from_letters(before), from_letters(after))
}

expect from_letters("S.KC") == [some(Sound.stamp), none, some(Sound.knees), some(Sound.clap)]

test "each of the four kinds of change is recognized" {
  expect between("S.C.", "SKC.") == :add(1, :knees)
  expect between("S.C.", "..C.") == :remove(0, :stamp)
  expect between("S.C.", "S..C") == :shift(2, 3, :clap)
  expect between("S.C.", "SC..") == :shift(2, 1, :clap)
  expect between("S.C.", "S.K.") == :swap(2, :clap, :knees)
}

test "anything else is not one change" {
  expect between("S.C.", "S.C.") is none
  expect between("S.C.", "S.C..") is none
  expect between("SC..", "CS..") is none
  expect between("SC..", "S..C") is none
  expect between("S.C.", "S..K") is none
  expect between("S.C.", "..CS") is none
  expect between("S.C.", ".S.C") is none
}

test "a stamp and a clap in four slots can be changed in fifteen ways" {
  kinds = changes_to(from_letters("S.C.")).map(change => change.kind())
  expect Kind.all.map(kind => kinds.count(other => other == kind)) == [6, 2, 3, 4]
}

test "every change is read back from its result, and touches just the slots that differ" (
  slots: [Sound?; 8],
) {
  for change in changes_to(slots) {
    after = change.applied_to(slots)
    expect change_between(slots, after) == change
    for slot in 0..8 { expect change.touches(slot) == (slots[slot] != after[slot]) }
  }
}
