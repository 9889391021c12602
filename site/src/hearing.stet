// Turns a person's taps into a pattern. All times are in milliseconds from the start of the bar.
//
// Her ears, her hands and her headphones all make her late, by an amount that we can't know. So we
// try every delay that would put one of her taps squarely on a slot, and keep the reading that asks
// for the fewest changes.
import ./pattern { Pattern, Sound, change_between, sound_count }

pub data Tap { sound: Sound, at: Int }

// The slots that she was aiming for.
pub data Grid { slots: Size, slot_ms: Int, delay: Int } where slot_ms > 0

// Each slot covers the times that are nearer to it than to its neighbors.
fn Grid.covers(self, slot: Int, tap: Tap) -> Bool {
  -@slot_ms <= 2 * (tap.at - @delay - slot * @slot_ms) < @slot_ms
}

pub type Hearing {
  pub readonly taps: List<Tap>,
  pub readonly grid: Grid,
  // For each slot, this has the index of the tap that filled it.
  pub readonly matches: List<Int?>,
  pub readonly pattern: Pattern,
}
  claim @matches.size == @grid.slots and @pattern.size == @grid.slots
  // Every tap is matched to at most one slot.
  claim every a in 0..@matches.size {
    every b in 0..a { @matches[a] is none or @matches[a] != @matches[b] }
  }
  claim every slot in 0..@matches.size {
    is_heard_rightly(@taps, @grid, slot, @matches[slot], @pattern[slot])
  }

// A sound that's heard comes from a tap in its slot, and a rest is heard only where no tap fell.
spec fn is_heard_rightly(taps: [Tap], grid: Grid, slot: Int, found: Int?, heard: Sound?) -> Bool {
  match found {
    some(index) =>
      0 <= index < taps.size and heard == taps[index].sound and is_in_slot(taps[index], slot, grid)
    none => heard is none and every tap in taps { not is_in_slot(tap, slot, grid) }
  }
}

spec fn is_in_slot(tap: Tap, slot: Int, grid: Grid) -> Bool {
  middle = grid.delay + slot * grid.slot_ms
  2 * middle - grid.slot_ms <= 2 * tap.at < 2 * middle + grid.slot_ms
}

fn match_taps(taps: [Tap], grid: Grid) -> Hearing {
  claim result.taps == taps and result.grid == grid

  var matches = List<Int?>(), pattern = List<Sound?>()
  for slot in 0..grid.slots {
    invariant matches.size == slot and pattern.size == slot
    invariant every done in 0..slot {
      is_heard_rightly(taps, grid, done, matches[done], pattern[done])
    }

    found = taps.find_where(tap => grid.covers(slot, tap))
    matches.push(found)
    pattern.push(found.map(index => taps[index].sound))
  }

  Hearing { taps, grid, matches, pattern }
}

// A tap is a stray if it fell outside the bar, or in a slot that another tap had filled.
pub fn Hearing.stray_count(self) -> Int { @taps.size - sound_count(@pattern) }

pub fn Hearing.is_exactly(self, expected: [Sound?]) -> Bool {
  @stray_count() == 0 and @pattern == expected
}

// How far this reading is from what was expected. It's 0 if they're the same, and 1 for one change.
fn Hearing.distance_from(self, expected: [Sound?]) -> Int {
  claim result >= 0 and (result == 0) == @is_exactly(expected)

  if @is_exactly(expected) { return 0 }
  if @stray_count() == 0 and change_between(expected, @pattern) is not none { return 1 }

  var distance = 2 + @stray_count().abs()
  for slot, sound in @pattern {
    if expected.get(slot) != some(sound) { distance += 1 }
  }

  distance
}

// Whether these taps are `pattern`, played `delay` late, with no tap a quarter of a slot out.
pub spec fn is_played_with_delay(taps: [Tap], pattern: [Sound?], slot_ms: Int, delay: Int) -> Bool {
  taps.size == pattern.count(slot => slot is not none)
    and (every tap in taps {
      any slot in 0..pattern.size {
        is_on_time(tap, slot, slot_ms, delay) and pattern[slot] == tap.sound
      }
    })
    and every slot in 0..pattern.size {
      pattern[slot] is none or any tap in taps { is_on_time(tap, slot, slot_ms, delay) }
    }
}

spec fn is_on_time(tap: Tap, slot: Int, slot_ms: Int, delay: Int) -> Bool {
  -slot_ms < 4 * (tap.at - delay - slot * slot_ms) < slot_ms
}

// Finds the reading of her taps that's closest to `expected`. Some taps can be read in two ways, as
// when she leaves out the first or the last of three even claps, and `usual_delay` settles those.
pub fn hear(taps: [Tap], expected: [Sound?], slot_ms: Int, usual_delay: Int) -> Hearing {
  proved require slot_ms > 0
  claim result.taps == taps
    and result.grid.slots == expected.size
    and result.grid.slot_ms == slot_ms

  // A steady delay never counts as a change, however long it is.
  claim every delay: Int {
    if is_played_with_delay(taps, expected, slot_ms, delay) { result.is_exactly(expected) }
  }

  slots = expected.size
  delays = taps.flat_map(tap => List.filled_by(slots, slot => tap.at - slot * slot_ms))
  readings = delays.map(delay => match_taps(taps, Grid { slots, slot_ms, delay }))

  prove every delay: Int {
    if is_played_with_delay(taps, expected, slot_ms, delay) and not taps.is_empty() {
      any reading in readings { reading.is_exactly(expected) }
    }
  } by {
    some_reading_fits(taps, expected, slot_ms, delay, delays, readings)
  }

  readings.min_by(it => (it.distance_from(expected), (it.grid.delay - usual_delay).abs()))
    else match_taps(taps, Grid { slots, slot_ms, delay: usual_delay })
}

// The delay of any one of her taps is near enough to the true one to read them all rightly.
proof fn some_reading_fits(
  taps: [Tap],
  expected: [Sound?],
  slot_ms: Int,
  delay: Int,
  delays: [Int],
  readings: [Hearing],
) {
  require readings.size == delays.size
  require every tap in taps {
    every slot in 0..expected.size { delays.has(tap.at - slot * slot_ms) }
  }

  require every at, reading in readings {
    reading.taps == taps
      and reading.grid.slots == expected.size
      and reading.grid.slot_ms == slot_ms
      and reading.grid.delay == delays[at]
  }

  spec is_steady = is_played_with_delay(taps, expected, slot_ms, delay) and not taps.is_empty()
  claim if is_steady {
    any reading in readings { reading.is_exactly(expected) }
  }

  if is_steady {
    prove any tried in delays { -slot_ms < 4 * (tried - delay) < slot_ms }
    prove every reading in readings {
      if -slot_ms < 4 * (reading.grid.delay - delay) < slot_ms { reading.is_exactly(expected) }
    } by {
      near_delay_fits(reading, expected, delay)
    }
  }
}

// A grid that's within a quarter of a slot of her true delay puts every tap in its own slot.
proof fn near_delay_fits(reading: Hearing, expected: [Sound?], delay: Int) {
  require reading.grid.slots == expected.size

  spec grid = reading.grid
  spec is_near = -grid.slot_ms < 4 * (grid.delay - delay) < grid.slot_ms
  spec is_steady = is_played_with_delay(reading.taps, expected, grid.slot_ms, delay)
  claim if is_near and is_steady { reading.is_exactly(expected) }

  if is_near and is_steady {
    // No tap is half a slot from where the grid expects it, so the grid and she agree on its slot.
    prove every tap in reading.taps {
      every slot in 0..grid.slots {
        is_in_slot(tap, slot, grid) == is_on_time(tap, slot, grid.slot_ms, delay)
      }
    }

    // So every slot holds what she played there.
    prove every slot in 0..grid.slots { reading.pattern[slot] == expected[slot] }
  }
}

// How late her matched taps were on average, which is steadier than the one tap that set the grid.
pub fn Hearing.average_delay(self) -> Int {
  var total = 0, count = 0
  for slot, found in @matches {
    index = found else continue
    total += @taps[index].at - slot * @grid.slot_ms
    count += 1
  }

  if count == 0 { @grid.delay } else { total / count }
}
