test "with no misses, each kind that's possible has one slip" {
  expect Memory {}.hat([:swap, :add, :add]) == [Kind.add, Kind.swap]
}

test "a kind that she has missed is in the hat even when it isn't possible" {
  var memory = Memory {}
  memory.record(:remove, false)
  memory.record(:shift, true)
  expect memory.hat([:add]) == [Kind.add, Kind.remove, Kind.remove, Kind.remove]
}

test "each miss adds two slips, until six catches have pushed it out" {
  var memory = Memory {}
  memory.record(:shift, false)
  for _ in 0..5 { memory.record(:shift, true) }
  expect memory.hat([:add, :shift]) == [Kind.add, Kind.shift, Kind.shift, Kind.shift]

  memory.record(:shift, true)
  expect memory.hat([:add, :shift]) == [Kind.add, Kind.shift]
}

test "a saved list that's too long is read from its end" {
  var memory = Memory {}
  memory.catches[:add] = [false, false, true, true, true, true, true, false]
  expect memory.recent(:add) == [true, true, true, true, true, false]
}
