// The rule about delay, from her first press to the verdict. The page never calls this. It plays
// one turn as a steady player would, and the proof covers every game, pattern, pace and delay.
import ./following { awaits_next_sound, is_steady_start }
import ./game { Game, finds_no_change }
import ./hearing { Tap, is_count_clear, is_on_count, is_played_after_count, is_played_with_delay }
import ./memory { Memory }
import ./turn { Part, Turn }

// She makes the taps in `count`, and then plays the pattern `delay` late, with each slot out by its
// own wobble. Times are from the start of the bar. The result is the part that follows her turn.
pub fn play_steadily(take game: Game, count: [Tap], delay: Int, wobbles: [Int]) -> Part {
  spec turn = (old game).turn
  spec pattern = (old game).chain.latest()
  spec slot_ms = turn.pace.slot_ms
  proved require game.status == :playing and turn.part.is_played_by_you()
  proved require turn.attempt.taps.is_empty()
    and turn.attempt.taps_since_count.is_empty()
    and turn.attempt.plays_until is none

  // No sound is a quarter of a slot out.
  proved require wobbles.size == pattern.size
  proved require every wobble in wobbles { -slot_ms < 4 * wobble < slot_ms }

  // She's at most three quarters of a slot early, or two and three quarters if she leaves the count
  // alone, and she begins within a beat of the bar's end. Or else she keeps to a delay that the
  // page has told her is allowed for, whatever that is.
  spec is_promised = delay == turn.measured_delay and turn.allows_for_measured_delay()
  spec is_listened_to = is_promised or 4 * delay >= -3 * slot_ms
  proved require is_listened_to or (count.is_empty() and 4 * delay >= -11 * slot_ms)
  proved require any slot in 0..pattern.size {
    pattern[slot] is not none
      and (is_promised or slot * slot_ms + delay + wobbles[slot] < (pattern.size + 2) * slot_ms)
  }

  // If she taps along with the count, she stops at its last beat, and she's at most a slot and a
  // quarter later than measured.
  proved require every tap in count { 4 * (tap.at - delay + 2 * slot_ms) < slot_ms }
  proved require count.is_empty() or 4 * (delay - turn.measured_delay) <= 5 * slot_ms

  claim finds_no_change(turn.part, result)

  start = game.turn.bar_starts_at()
  for tap in count {
    invariant every kept in game.turn.attempt.taps { count.has(kept) }
    invariant if count.is_empty() { game.turn.attempt.taps_since_count.is_empty() }
    invariant game.turn.is_following(pattern)

    game.tap(tap.sound, start + tap.at)
  }

  spec on_count = game.turn.attempt.taps
  spec var played = List<Tap>()
  latest = game.chain.latest()
  for slot, content in latest {
    invariant if is_listened_to {
      game.turn.attempt.taps == on_count + played
    } else {
      game.turn.attempt.taps_since_count == played
    }

    invariant is_played_with_delay(played, pattern[..slot], slot_ms, delay)
    invariant is_steady_start(played, pattern, slot, slot_ms, delay)
    invariant game.turn.is_following(pattern)

    sound = content else continue
    at = slot * game.turn.slot_ms() + delay + wobbles[slot]

    // If she's later than measured, the turn is following just her bar, and so waits for this
    // sound.
    spec is_later = 4 * (delay - turn.measured_delay) > slot_ms and is_listened_to
    spec in_bar =
      game.turn.attempt.taps.filter(tap => 2 * (tap.at - turn.measured_delay) >= -slot_ms)
    prove if is_later {
      on_count.filter(tap => 2 * (tap.at - turn.measured_delay) >= -slot_ms).is_empty()
    }

    prove if is_later {
      every tap in played { 2 * (tap.at - turn.measured_delay) >= -slot_ms }
    }

    prove if is_later { identical(in_bar, played) }
    prove if is_later and played.is_empty() { game.turn.attempt.plays_until is none }
    prove if is_later and not played.is_empty() {
      awaits_next_sound(game.turn.attempt.plays_until, played, pattern, slot_ms)
    }

    prove if is_later and not played.is_empty() {
      game.turn.attempt.plays_until is some(until) and at < until
    }

    // The turn can be that long, whether her first tap was on the count or in her bar.
    prove if is_later and not played.is_empty() {
      game.turn.attempt.taps.first() is some(first)
        and at
          < game.turn.bar_ms() + max(first.at, game.turn.measured_delay + game.turn.slot_ms() / 2)
    }

    // Otherwise this is her first sound, which comes before the circle waits, or she's no later
    // than the page expects.
    prove if is_later and played.is_empty() {
      every earlier in 0..slot { pattern[earlier] is none }
    }

    prove if is_later and played.is_empty() { at < game.turn.bar_ms() + game.turn.beat_ms() }
    prove slot * slot_ms <= game.turn.bar_ms() - slot_ms

    spec before = game.turn
    game.tap(sound, start + at)
    prove before.bar_starts_at() == start
    prove if not is_later { start + at < before.listens_until() }
    prove if is_later and played.is_empty() { start + at < before.listens_until() }
    prove if is_later and not played.is_empty() { start + at < before.listens_until() }
    spec played.push(Tap { sound, at })
  }

  // Every sound of her bar was collected, and whatever came before it can be told from it.
  prove every tap in on_count { is_on_count(tap, slot_ms, delay) }
  prove every tap in played { not is_on_count(tap, slot_ms, delay) }
  prove on_count.filter(tap => not is_on_count(tap, slot_ms, delay)).is_empty()
  prove identical(played.filter(tap => not is_on_count(tap, slot_ms, delay)), played)
  prove if is_listened_to { identical(game.turn.attempt.taps, on_count + played) }
  prove if is_listened_to {
    game.turn.attempt.taps.filter(tap => not is_on_count(tap, slot_ms, delay)) == played
  }

  // These are the conditions of the claims that `finish_turn` makes about delay.
  prove if is_listened_to {
    is_played_after_count(game.turn.attempt.taps, pattern, slot_ms, delay)
      and is_count_clear(game.turn.attempt.taps, slot_ms, delay, turn.measured_delay)
  } else {
    is_played_with_delay(game.turn.attempt.taps_since_count, pattern, slot_ms, delay)
  }

  _ = game.finish_turn(Memory {})
  game.turn.part
}
