import random
import ./pattern { Kind, change_between }

test "a long chain keeps its bar, takes one change at a time, and stays playable" (seed: u16) {
  slots: BarSize = each(6, 8, 12)
  var rng = random.new(seed)
  var chain = Chain(choose_opening(slots, edit rng))
  for _ in 0..25 {
    before = chain.latest()
    chain.pass_on(:mina, choose_change(chain, Memory {}, edit rng))
    after = chain.latest()
    expect after.size == slots and change_between(before, after) is not none
    expect 3 <= sound_count(after) <= slots / 2 + 1
    expect after != chain.before(max(chain.links.size - 2, 0))
  }
}

test "a neighbor has something to play even after a silent bar" {
  var rng = random.new(1)
  expect choose_change(Chain(from_letters("......")), Memory {}, edit rng) == :add(0, :stamp)
}

fn draws_of(kind: Kind, memory: Memory) -> Int {
  var rng = random.new(7), count = 0
  chain = Chain(from_letters("S.C.K.C."))
  for _ in 0..400 {
    if choose_change(chain, memory, edit rng).kind() == kind { count += 1 }
  }

  count
}

test "a kind that she has missed three times comes up seven times in ten, and not one in four" {
  kind = each(Kind.add, Kind.remove, Kind.shift, Kind.swap)
  var memory = Memory {}
  expect 75 <= draws_of(kind, memory) <= 125

  for _ in 0..3 { memory.record(kind, false) }
  expect 250 <= draws_of(kind, memory) <= 310
}
