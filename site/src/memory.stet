// What the circle remembers of her ear, and how that tilts the changes that she's given.
import json { Json }
import ./pattern { Kind }

// Only her latest tries at each kind count, so a kind stops coming back once she has learned it.
pub const remembered_tries = 6

// Each kind has whether she caught it, oldest first.
pub data Memory is Json { catches: Map<Kind, List<Bool>> = Map() }

pub fn Memory.recent(self, kind: Kind) -> List<Bool> {
  claim result.size <= remembered_tries

  tries = @catches.get(kind) else return []
  tries[max(tries.size - remembered_tries, 0)..]
}

pub fn Memory.misses(self, kind: Kind) -> Int {
  claim result == @recent(kind).size - @recent(kind).count(was_caught => was_caught)

  @recent(kind).count(was_caught => not was_caught)
}

// This is empty if no kind stands out from the rest.
pub fn Memory.most_missed(self) -> List<Kind> {
  worst = Kind.all.filter(kind => Kind.all.all(other => @misses(kind) >= @misses(other)))
  if worst.size == Kind.all.size { [] } else { worst }
}

pub fn Memory.record(edit self, kind: Kind, was_caught: Bool) {
  claim @recent(kind).last() == was_caught

  // Her earlier tries are kept, apart from the oldest once there are six.
  claim {
    tries = old @recent(kind) + [was_caught]
    @recent(kind) == tries[max(tries.size - 6, 0)..]
  }

  claim every other: Kind { other == kind or @recent(other) == old @recent(other) }

  var tries = @recent(kind)
  if tries.size == remembered_tries { _ = tries.remove(0) }
  tries.push(was_caught)
  @catches[kind] = tries
}

// The slips from which a kind is drawn. A kind is in the hat if it's `possible` just now, or if she
// has missed it. It gets one slip, and two more for each miss.
pub fn Memory.hat(self, possible: [Kind]) -> List<Kind> {
  claim every kind: Kind {
    result.has(kind) == (possible.has(kind) or @misses(kind) > 0)
  }

  // With six misses at one kind alone, at least two slips in three are for it.
  claim every kind: Kind {
    if @misses(kind) == 6 and every other: Kind { other == kind or @misses(other) == 0 } {
      3 * result.count(it => it == kind) >= 2 * result.size and not result.is_empty()
    }
  }

  // A kind that she misses more has more slips.
  claim every a: Kind {
    every b: Kind {
      if @misses(a) > @misses(b) { result.count(it => it == a) > result.count(it => it == b) }
    }
  }

  var slips = List<Kind>()
  for at, kind in Kind.all {
    invariant every other: Kind {
      is_in = Int(other) < at and (possible.has(other) or @misses(other) > 0)
      slips.count(it => it == other) == if is_in { 1 + 2 * @misses(other) } else { 0 }
    }

    invariant slips.size == Kind.all.sum(other => slips.count(it => it == other))

    if not possible.has(kind) and @misses(kind) == 0 { continue }
    spec before = slips
    for added in 0..1 + 2 * @misses(kind) {
      invariant every other: Kind {
        slips.count(it => it == other)
          == before.count(it => it == other) + if other == kind { added } else { 0 }
      }

      slips.push(kind)
    }
  }

  slips
}
