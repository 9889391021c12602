import random
import ./pattern { change_between }

test "a long chain keeps its bar, takes one change at a time, and stays playable" (seed: u16) {
  slots: BarSize = each(6, 8, 12)
  var rng = random.new(seed)
  var chain = Chain(choose_opening(slots, edit rng))
  for _ in 0..25 {
    before = chain.latest()
    kind = choose_kind(chain, Memory {}, edit rng)
    chain.pass_on(:mina, choose_change(chain, kind, edit rng))
    after = chain.latest()
    expect after.size == slots and change_between(before, after) is not none
    expect 3 <= sound_count(after) <= slots / 2 + 1
    expect after != chain.before(max(chain.links.size - 2, 0))
  }
}

test "a neighbor has something to play even after a silent bar" {
  var rng = random.new(1), memory = Memory {}
  memory.record(:remove, false)
  chain = Chain(from_letters("......"))
  expect choose_kind(chain, memory, edit rng) == :add
  expect choose_change(chain, :add, edit rng) == :add(0, :stamp)
}

// This is the tightest bar. It tries each way to place three or four claps, and then each change,
// such as hers, which needn't keep to the limits.
test "in a 3-beat bar, no more than two children are needed to make room for any kind" {
  set_time_limit(120s)
  var rng = random.new(1)
  for places in 0..64 {
    opening = from_letters(
      List.filled_by(6, at => if (places >> at) % 2 == 1 { "C" } else { "." }).join("")
    )
    if sound_count(opening) is not 3..=4 { continue }
    for hers in changes_to(opening) {
      for kind in Kind.all {
        var chain = Chain(opening)
        chain.pass_on(:you, hers)
        loop {
          previous = chain.before(chain.links.size - 1)
          change = choose_change(chain, kind, edit rng)
          chain.pass_on(:mina, change)
          expect 3 <= sound_count(chain.latest()) <= 4 and chain.latest() != previous
          expect chain.links.size <= 4
          if change.kind() == kind { break }
        }
      }
    }
  }
}

fn draws_of(kind: Kind, memory: Memory) -> Int {
  var rng = random.new(7), count = 0
  chain = Chain(from_letters("S.C.K.C."))
  for _ in 0..400 {
    drawn = choose_kind(chain, memory, edit rng)
    if choose_change(chain, drawn, edit rng).kind() == kind { count += 1 }
  }

  count
}

test "a kind that she has missed three times comes up seven times in ten, and not one in four" {
  kind = each(Kind.add, Kind.remove, Kind.shift, Kind.swap)
  var memory = Memory {}
  expect 75 <= draws_of(kind, memory) <= 125

  for _ in 0..3 { memory.record(kind, false) }
  expect 250 <= draws_of(kind, memory) <= 310
}
