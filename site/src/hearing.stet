// Turns a person's taps into a pattern. All times are in milliseconds from the start of the bar.
//
// Her ears, her hands and her headphones all make her late, by an amount that we can't know. So we
// try every delay that would put one of her taps squarely on a slot, and keep the reading that asks
// for the fewest changes.
import ./pattern { Pattern, Sound, are_one_edit_apart, change_between, sound_count }

pub data Tap { sound: Sound, at: Int }

// The slots that she was aiming for.
pub data Grid { slots: Size, slot_ms: Int, delay: Int } where slot_ms > 0

// Each slot covers the times that are nearer to it than to its neighbors.
fn Grid.covers(self, slot: Int, tap: Tap) -> Bool {
  -@slot_ms <= 2 * (tap.at - @delay - slot * @slot_ms) < @slot_ms
}

// Any other tap is in the bar, or after it.
pub fn Grid.is_before_bar(self, tap: Tap) -> Bool { 2 * (tap.at - @delay) < -@slot_ms }

// The count ends a slot before the bar. A tap between the two is a stray.
fn Grid.is_in_count(self, tap: Tap) -> Bool { tap.at - @delay < -@slot_ms }

// A sound is in time for its slot until half a slot after it's due.
pub fn slot_closes_at(slot: Int, slot_ms: Int, delay: Int) -> Int {
  delay + slot * slot_ms + (slot_ms + 1) / 2
}

pub type Hearing {
  // These leave out any that were read as part of the count.
  pub readonly taps: List<Tap>,
  pub readonly grid: Grid,
  // For each slot, this has the index of the tap that filled it.
  pub readonly matches: List<Int?>,
  pub readonly pattern: Pattern,
}
  claim @matches.size == @grid.slots and @pattern.size == @grid.slots
  // Every tap is matched to at most one slot.
  claim every a in 0..@matches.size {
    every b in 0..a { @matches[a] is none or @matches[a] != @matches[b] }
  }
  claim every slot in 0..@matches.size {
    is_heard_rightly(@taps, @grid, slot, @matches[slot], @pattern[slot])
  }

// A sound that's heard comes from a tap in its slot, and a rest is heard only where no tap fell.
spec fn is_heard_rightly(taps: [Tap], grid: Grid, slot: Int, found: Int?, heard: Sound?) -> Bool {
  match found {
    some(index) =>
      0 <= index < taps.size and heard == taps[index].sound and is_in_slot(taps[index], slot, grid)
    none => heard is none and every tap in taps { not is_in_slot(tap, slot, grid) }
  }
}

spec fn is_in_slot(tap: Tap, slot: Int, grid: Grid) -> Bool {
  middle = grid.delay + slot * grid.slot_ms
  2 * middle - grid.slot_ms <= 2 * tap.at < 2 * middle + grid.slot_ms
}

fn match_taps(taps: [Tap], grid: Grid) -> Hearing {
  claim result.taps == taps and result.grid == grid

  var matches = List<Int?>(), pattern = List<Sound?>()
  for slot in 0..grid.slots {
    invariant every done in 0..slot {
      is_heard_rightly(taps, grid, done, matches[done], pattern[done])
    }

    found = taps.find_where(tap => grid.covers(slot, tap))
    matches.push(found)
    pattern.push(found.map(index => taps[index].sound))
  }

  Hearing { taps, grid, matches, pattern }
}

// A tap is a stray if it fell outside the bar, or in a slot that another tap had filled.
pub fn Hearing.stray_count(self) -> Int {
  claim result == @taps.size - @matches.count(found => found is not none)
  claim result >= 0

  proof matches_are_no_more_than_taps(@matches, @taps.size)
  @taps.size - sound_count(@pattern)
}

// No tap fills two slots, so the first `taps` of them fill no more slots than that.
proof fn matches_are_no_more_than_taps(matches: [Int?], taps: Size) {
  require every a in 0..matches.size {
    every b in 0..a { matches[a] is none or matches[a] != matches[b] }
  }

  claim matches.count(found => found is some(index) and 0 <= index < taps) <= taps

  if taps > 0 { matches_are_no_more_than_taps(matches, taps - 1) }
}

pub fn Hearing.is_exactly(self, expected: [Sound?]) -> Bool {
  claim result == (@pattern == expected and @taps.size == expected.count(slot => slot is not none))

  @stray_count() == 0 and @pattern == expected
}

pub spec fn Hearing.is_one_edit_from(self, expected: [Sound?]) -> Bool {
  @stray_count() == 0 and are_one_edit_apart(expected, @pattern)
}

// Whether she played each sound of `expected` in its slot, and made just one other tap.
pub spec fn Hearing.is_one_tap_over(self, expected: [Sound?]) -> Bool {
  @taps.size == expected.count(slot => slot is not none) + 1 and every slot in 0..expected.size {
    expected[slot] is none
      or any tap in @taps { is_in_slot(tap, slot, @grid) and expected[slot] == tap.sound }
  }
}

// A stray that comes just before the right tap takes its slot, and is still only one slip.
pub fn Hearing.is_one_slip_from(self, expected: [Sound?]) -> Bool {
  claim result == (@is_one_edit_from(expected) or @is_one_tap_over(expected))

  if @distance_from(expected) == 1 { return true }
  for slot, content in expected {
    sound = content else continue
    if not @taps.any(tap => tap.sound == sound and @grid.covers(slot, tap)) { return false }
  }

  @taps.size == sound_count(expected) + 1
}

// Whether it's `expected`, or one slip or change from it.
pub fn Hearing.is_close_to(self, expected: [Sound?]) -> Bool {
  claim result
    == (@is_exactly(expected) or @is_one_edit_from(expected) or @is_one_tap_over(expected))

  @is_exactly(expected) or @is_one_slip_from(expected)
}

// Whether each of `taps` that this reading leaves out could be on the count. It's before the bar at
// her measured delay, or else at most half a slot after the count's last beat.
pub fn Hearing.leaves_out_only_count(self, taps: [Tap], measured_delay: Int) -> Bool {
  // Other claims rest on this, so it's stated with figures of its own.
  claim result == every tap in taps {
    @taps.has(tap)
      or 2 * (tap.at - measured_delay) < -@grid.slot_ms
      or 2 * (tap.at - @grid.delay) < -3 * @grid.slot_ms
  }

  measured = Grid { ..@grid, delay: measured_delay }
  taps.all(
    tap => @taps.has(tap)
      or measured.is_before_bar(tap)
      or 2 * (tap.at - @grid.delay) < -3 * @grid.slot_ms
  )
}

// How far this reading is from what was expected. It's 0 if they're the same, and 1 for one change.
pub fn Hearing.distance_from(self, expected: [Sound?]) -> Int {
  claim result >= 0 and (result == 0) == @is_exactly(expected)
  claim (result == 1) == @is_one_edit_from(expected)

  if @is_exactly(expected) { return 0 }
  if @stray_count() == 0 and change_between(expected, @pattern) is not none { return 1 }

  var distance = 2 + @stray_count()
  for slot, sound in @pattern {
    if expected.get(slot) != some(sound) { distance += 1 }
  }

  distance
}

// Whether these taps are `pattern`, played `delay` late, with no tap a quarter of a slot out.
pub spec fn is_played_with_delay(taps: [Tap], pattern: [Sound?], slot_ms: Int, delay: Int) -> Bool {
  taps.size == pattern.count(slot => slot is not none)
    and (every tap in taps {
      any slot in 0..pattern.size {
        is_on_time(tap, slot, slot_ms, delay) and pattern[slot] == tap.sound
      }
    })
    and every slot in 0..pattern.size {
      pattern[slot] is none or any tap in taps { is_on_time(tap, slot, slot_ms, delay) }
    }
}

pub spec fn is_on_time(tap: Tap, slot: Int, slot_ms: Int, delay: Int) -> Bool {
  -slot_ms < 4 * (tap.at - delay - slot * slot_ms) < slot_ms
}

// A tap that's a slot and a quarter before her bar, or more, belongs to the count.
pub spec fn is_on_count(tap: Tap, slot_ms: Int, delay: Int) -> Bool {
  4 * (tap.at - delay) <= -5 * slot_ms
}

// Whether these taps are any number on the count and then `pattern`, all of it `delay` late.
pub spec fn is_played_after_count(
  taps: [Tap],
  pattern: [Sound?],
  slot_ms: Int,
  delay: Int,
) -> Bool {
  played = taps.filter(tap => not is_on_count(tap, slot_ms, delay))
  not played.is_empty() and is_played_with_delay(played, pattern, slot_ms, delay)
}

// Whether her taps on the count would be outside the bar at her measured delay too. That's so if
// she has none, or if she claps on its beats and is at most a slot and a quarter later than
// measured.
pub spec fn is_count_clear(taps: [Tap], slot_ms: Int, delay: Int, measured_delay: Int) -> Bool {
  every tap in taps {
    not is_on_count(tap, slot_ms, delay) or 2 * (tap.at - measured_delay) < -slot_ms
  }
}

pub spec fn is_tried(delay: Int, taps: [Tap], slots: Int, slot_ms: Int) -> Bool {
  any tap in taps {
    any slot in 0..slots { delay == tap.at - slot * slot_ms }
  }
}

spec fn is_near(tried: Int, delay: Int, slot_ms: Int) -> Bool {
  -slot_ms < 4 * (tried - delay) < slot_ms
}

data Reading { heard: Hearing, cost: Int }

// A delay makes her taps on the count late too, so each reading leaves out those that come before
// its own bar. That would excuse any wrong start, if the delay were long enough. So a tap that's in
// the bar at her `measured` delay is left out only if the rest are perfect, and that costs as much
// as a change.
fn read_at(grid: Grid, measured: Grid, taps: [Tap], expected: [Sound?]) -> Reading {
  proved require grid.slots == expected.size and grid.slot_ms == measured.slot_ms
  claim result.heard.grid == grid
  claim result.cost >= 0 and if result.cost == 0 { result.heard.is_exactly(expected) }
  claim if result.cost == 0 { result.heard.leaves_out_only_count(taps, measured.delay) }
  claim if result.cost == 1 {
    result.heard.is_exactly(expected) or result.heard.is_one_edit_from(expected)
  }

  claim every delay: Int {
    if is_near(grid.delay, delay, grid.slot_ms)
        and is_played_after_count(taps, expected, grid.slot_ms, delay) {
      result.cost <= if is_count_clear(taps, grid.slot_ms, delay, measured.delay) { 0 } else { 1 }
    }
  }

  cautious = match_taps(
    taps.filter(tap => not (grid.is_in_count(tap) and measured.is_before_bar(tap))),
    grid,
  )
  generous = match_taps(taps.filter(tap => not grid.is_in_count(tap)), grid)

  // A grid that's near her true delay leaves out just the count.
  prove every delay: Int {
    if is_near(grid.delay, delay, grid.slot_ms)
        and is_played_after_count(taps, expected, grid.slot_ms, delay) {
      generous.is_exactly(expected)
        and if is_count_clear(taps, grid.slot_ms, delay, measured.delay) {
          cautious.is_exactly(expected)
        }
    }
  } by {
    prove every tap in taps {
      grid.is_in_count(tap) == is_on_count(tap, grid.slot_ms, delay)
    }

    near_delay_fits(generous, expected, delay)
  }

  cost = cautious.distance_from(expected)
  if cost > 1 and generous.is_exactly(expected) { return Reading { heard: generous, cost: 1 } }
  Reading { heard: cautious, cost }
}

// Finds the reading of her taps that's closest to `expected`. Some taps can be read in two ways, as
// when she leaves out the first or the last of three even claps, and `measured_delay` settles
// those.
pub fn hear(taps: [Tap], expected: [Sound?], slot_ms: Int, measured_delay: Int) -> Hearing {
  proved require slot_ms > 0
  claim result.grid.slots == expected.size and result.grid.slot_ms == slot_ms

  // The only delays that are tried put one of her taps squarely on a slot. One in between might
  // explain away a shift that she meant.
  claim taps.is_empty()
    or expected.is_empty()
    or is_tried(result.grid.delay, taps, expected.size, slot_ms)

  // No tap is made up or counted twice, and none is left out unless it's over a slot before the
  // bar.
  claim every tap in result.taps {
    result.taps.count(it => it == tap) == taps.count(it => it == tap)
  }

  claim every tap in taps {
    result.taps.has(tap) or tap.at - result.grid.delay < -slot_ms
  }

  // A tap that's in the bar at her measured delay is never left out to make a change.
  claim result.is_exactly(expected) or every tap in taps {
    result.taps.has(tap) or 2 * (tap.at - measured_delay) < -slot_ms
  }

  // A steady delay never counts as a change, however long it is.
  claim every delay: Int {
    if is_played_with_delay(taps, expected, slot_ms, delay) { result.is_exactly(expected) }
  }

  // Nor does it if she has tapped along with the count, unless the very same taps are one change
  // played nearer to her measured delay.
  claim every delay: Int {
    if is_played_after_count(taps, expected, slot_ms, delay) {
      result.is_exactly(expected)
        or (not is_count_clear(taps, slot_ms, delay, measured_delay)
          and result.is_one_edit_from(expected)
          and 4 * (result.grid.delay - measured_delay).abs()
            < 4 * (delay - measured_delay).abs() + slot_ms)
    }
  }

  // If her count is clear of a steady bar, nothing but the count is left out.
  claim every delay: Int {
    if is_played_with_delay(taps, expected, slot_ms, delay)
        or (is_played_after_count(taps, expected, slot_ms, delay)
          and is_count_clear(taps, slot_ms, delay, measured_delay)) {
      result.leaves_out_only_count(taps, measured_delay)
    }
  }

  measured = Grid { slots: expected.size, slot_ms, delay: measured_delay }
  delays = delays_to_try(taps, measured.slots, slot_ms)

  // Stating this here keeps the proof quick.
  prove every delay in delays { is_tried(delay, taps, expected.size, slot_ms) }

  readings = delays.map(delay => read_at(Grid { ..measured, delay }, measured, taps, expected))

  prove every delay: Int {
    if is_played_after_count(taps, expected, slot_ms, delay) {
      any reading in readings {
        is_near(reading.heard.grid.delay, delay, slot_ms)
          and reading.cost
            <= if is_count_clear(taps, slot_ms, delay, measured_delay) { 0 } else { 1 }
      }
    }
  } by {
    some_delay_is_near(taps, expected, slot_ms, delay, delays)
  }

  prove every delay: Int {
    if is_played_with_delay(taps, expected, slot_ms, delay) and not taps.is_empty() {
      any reading in readings { reading.cost == 0 }
    }
  } by {
    no_count_is_clear(taps, expected, slot_ms, delay, measured_delay)
  }

  best = readings.min_by(it => (it.cost, (it.heard.grid.delay - measured_delay).abs()))
    else return match_taps(taps, measured)

  // The best reading was made with one of those delays.
  prove delays.has(best.heard.grid.delay)
  best.heard
}

fn delays_to_try(taps: [Tap], slots: Size, slot_ms: Int) -> List<Int> {
  taps.flat_map(tap => List.filled_by(slots, slot => tap.at - slot * slot_ms))
}

// Finds a reading in which her taps, with none left out, are just `expected`, and are at most a
// beat and a half early.
pub fn hear_whole(taps: [Tap], expected: [Sound?], slot_ms: Int) -> Hearing? {
  proved require slot_ms > 0
  claim if result is some(heard) {
    heard.taps == taps
      and not taps.is_empty()
      and heard.is_exactly(expected)
      and heard.grid.slot_ms == slot_ms
      and heard.grid.delay >= -3 * slot_ms
  }

  // It's found if she's steady, and no wobble could put a tap further ahead than that.
  claim every delay: Int {
    if not taps.is_empty()
        and is_played_with_delay(taps, expected, slot_ms, delay)
        and 4 * delay >= -11 * slot_ms {
      result is not none
    }
  }

  if taps.size != sound_count(expected) { return none }
  delays = delays_to_try(taps, expected.size, slot_ms)
  readings = delays.map(delay => match_taps(taps, Grid { slots: expected.size, slot_ms, delay }))

  prove every delay: Int {
    if not taps.is_empty() and is_played_with_delay(taps, expected, slot_ms, delay) {
      any heard in readings {
        is_near(heard.grid.delay, delay, slot_ms) and heard.is_exactly(expected)
      }
    }
  } by {
    some_delay_is_near(taps, expected, slot_ms, delay, delays)
    prove every heard in readings {
      if is_near(heard.grid.delay, delay, slot_ms)
          and is_played_with_delay(taps, expected, slot_ms, delay) {
        heard.is_exactly(expected)
      }
    } by {
      near_delay_fits(heard, expected, delay)
    }
  }

  readings.first_where(heard => heard.grid.delay >= -3 * slot_ms and heard.is_exactly(expected))
}

// A bar with no taps on the count before it is a special case.
proof fn no_count_is_clear(
  taps: [Tap],
  expected: [Sound?],
  slot_ms: Int,
  delay: Int,
  measured: Int,
) {
  require slot_ms > 0

  claim if is_played_with_delay(taps, expected, slot_ms, delay) and not taps.is_empty() {
    is_played_after_count(taps, expected, slot_ms, delay)
      and is_count_clear(taps, slot_ms, delay, measured)
  }
}

// The delay of any one tap in her bar is near enough to the true one to read them all rightly.
proof fn some_delay_is_near(
  taps: [Tap],
  expected: [Sound?],
  slot_ms: Int,
  delay: Int,
  delays: [Int],
) {
  require every tap in taps {
    every slot in 0..expected.size { delays.has(tap.at - slot * slot_ms) }
  }

  claim if is_played_after_count(taps, expected, slot_ms, delay) {
    any tried in delays { is_near(tried, delay, slot_ms) }
  }
}

// A grid that's within a quarter of a slot of her true delay puts every tap in its own slot.
proof fn near_delay_fits(reading: Hearing, expected: [Sound?], delay: Int) {
  require reading.grid.slots == expected.size

  spec grid = reading.grid
  spec is_steady = is_near(grid.delay, delay, grid.slot_ms)
    and is_played_with_delay(reading.taps, expected, grid.slot_ms, delay)
  claim if is_steady { reading.is_exactly(expected) }

  if is_steady {
    // No tap is half a slot from where the grid expects it, so the grid and she agree on its slot.
    prove every tap in reading.taps {
      every slot in 0..grid.slots {
        is_in_slot(tap, slot, grid) == is_on_time(tap, slot, grid.slot_ms, delay)
      }
    }

    // So every slot holds what she played there.
    prove every slot in 0..grid.slots { reading.pattern[slot] == expected[slot] }
  }
}

// How late her matched taps were on average, which is steadier than the one tap that set the grid.
pub fn Hearing.average_delay(self) -> Int {
  var total = 0, count = 0
  for slot, found in @matches {
    index = found else continue
    total += @taps[index].at - slot * @grid.slot_ms
    count += 1
  }

  if count == 0 { @grid.delay } else { total / count }
}
