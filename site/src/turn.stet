// One turn of the game, and its timing. A turn is a few beats of lead-in, and then usually a bar.
// Times are in milliseconds on the page's clock, except that taps count from the start of the bar.
import ./attempt { Attempt, is_listened_for }
import ./following { awaits_next_sound, plays_until }
import ./hearing { Grid, Hearing, Tap, hear, hear_whole, slot_closes_at }
import ./landing
import ./pattern { Sound }
import ./settings { Bar, Pace }
import ./verdict { OfferVerdict, RepeatVerdict }

pub type Part =
  // A child plays the first pattern.
  | opening
  // A child plays her change.
  | change
  // A child has found the handkerchief, and repeats the pattern before she changes it.
  | echo
  // A child plays the pattern again after a pause, so that you can repeat it.
  | recap
  | repeat
  | review(heard: Hearing, verdict: RepeatVerdict)
  // A child plays the pattern again, so that you can change it.
  | reminder
  | offer
  | answer(heard: Hearing, verdict: OfferVerdict)

pub fn Part.is_played_by_child(self) -> Bool {
  self is :opening | :change | :echo | :recap | :reminder
}

pub fn Part.is_played_by_you(self) -> Bool { self is :repeat | :offer }

pub fn Part.lead_beats(self) -> Int {
  match self {
    :change | :reminder => 2
    :opening | :echo | :recap | :repeat | :offer => 4
    :review(_, _) | :answer(_, _) => 5
  }
}

pub data Turn {
  part: Part,
  starts_at: Int,
  pace: Pace,
  // A practice begins slowly. So code goes by the turn's `slot_ms`, and not by its pace's.
  // Only a claim about a game uses the pace's, since a game is never slow.
  is_slow: Bool = false,
  bar: Bar,
  // How late she's expected to be. It's 0 until she has been measured.
  measured_delay: Int = 0,
  attempt: Attempt = Attempt {},
}

// Makes this the next turn.
pub fn Turn.begin(edit self, take part: Part, starts_at: Int) {
  self = Turn { ..self, part, starts_at, attempt: Attempt {} }
}

pub fn Turn.slot_ms(self) -> Int {
  if @is_slow { @pace.slot_ms * 3 / 2 } else { @pace.slot_ms }
}

pub fn Turn.beat_ms(self) -> Int { 2 * @slot_ms() }

pub fn Turn.bar_ms(self) -> Int { @bar.slots * @slot_ms() }

pub fn Turn.bar_starts_at(self) -> Int { @starts_at + @part.lead_beats() * @beat_ms() }

// Her slots, at her measured delay.
fn Turn.measured_grid(self) -> Grid {
  Grid { slots: @bar.slots, slot_ms: @slot_ms(), delay: @measured_delay }
}

pub fn Turn.ends_at(self) -> Int {
  // Every turn ends on a beat, so the pulse never stumbles.
  claim (result - @starts_at) % @beat_ms() == 0

  // Hers ends on the first beat after the page has stopped listening.
  claim if @part.is_played_by_you() { 0 <= result - @listens_until() < @beat_ms() }

  if @part.is_played_by_child() { return @bar_starts_at() + @bar_ms() }
  if not @part.is_played_by_you() { return @bar_starts_at() }
  @bar_starts_at() + (@listens_until() - @bar_starts_at()).ceil_div(@beat_ms()) * @beat_ms()
}

// When her bar is over. If she's late, that may be between two beats.
pub fn Turn.listens_until(self) -> Int {
  spec length = result - @bar_starts_at()

  // It's never before the bar's end, or before its last slot is over at her measured delay.
  claim length >= @bar_ms() and 2 * (length - @measured_delay - @bar_ms()) >= -@slot_ms()

  // Until she has tapped in it, she has a beat to spare, and time for a bar at a bit over her
  // measured delay.
  claim if @attempt.plays_until is none {
    length >= max(@measured_delay + @slot_ms() / 2, @beat_ms()) + @bar_ms()
  }

  // After that she has as long as she may be playing, up to a whole bar from her first tap. That
  // tap may be on the count, so there's also time for a bar at a bit over her measured delay.
  claim if @attempt.taps.first() is some(first) {
    whole_bar = @bar_ms() + max(first.at, @measured_delay + @slot_ms() / 2)
    length >= min(@attempt.plays_until else whole_bar, whole_bar)
  }

  // It's never a beat longer than a whole bar from her first tap, or than the time that she has to
  // begin.
  claim length
    <= @bar_ms()
      + @beat_ms()
      + max(max(@attempt.taps.first()?.at else 0, @measured_delay + @slot_ms() / 2), 0)

  // Once she has played, there's no time to spare.
  claim if @attempt.plays_until is some(until) {
    length <= max(until, @bar_ms()) or 2 * (length - @measured_delay - @bar_ms()) <= 1 - @slot_ms()
  }

  lateness = max(@attempt.taps.first()?.at else 0, @measured_delay + @slot_ms() / 2)
  longest = @bar_ms() + max(lateness.ceil_div(@beat_ms()), 1) * @beat_ms()
  shortest = max(@bar_ms(), slot_closes_at(@bar.slots - 1, @slot_ms(), @measured_delay))
  @bar_starts_at() + (@attempt.plays_until else longest).clamp(shortest, longest)
}

// Whether she can be told that her measured delay is allowed for. `steady.stet` holds this to its
// word.
pub fn Turn.allows_for_measured_delay(self) -> Bool {
  claim if @measured_delay >= 0 { result }

  // Listening begins a slot early, and her first sound may be a quarter of a slot out.
  4 * @measured_delay >= -3 * @slot_ms()
}

// The slot that's sounding. It's negative during the lead-in.
pub fn Turn.slot_at(self, now: Int) -> Int { (now - @bar_starts_at()).floor_div(@slot_ms()) }

// The rule for which taps are collected, with figures of its own so that it can judge the code's.
pub spec fn Turn.collects(self, sound: Sound, now: Int) -> Bool {
  at = now - @bar_starts_at()
  @part is (:repeat | :offer)
    and at >= -@slot_ms()
    and now < @listens_until()
    and every other in @attempt.taps { other.sound != sound or (at - other.at).abs() >= 60 }
}

pub spec fn Turn.collects_since_count(self, sound: Sound, now: Int) -> Bool {
  at = now - @bar_starts_at()
  @part is (:repeat | :offer)
    and at >= -6 * @slot_ms()
    and now < @listens_until()
    and every other in @attempt.taps_since_count {
      other.sound != sound or (at - other.at).abs() >= 60
    }
}

// Whether `plays_until` is up to date, so that a steady bar is followed however late it is.
pub spec fn Turn.is_following(self, expected: [Sound?]) -> Bool {
  in_bar = @attempt.taps.filter(tap => 2 * (tap.at - @measured_delay) >= -@slot_ms())
  (@attempt.plays_until is none) == in_bar.is_empty()
    and awaits_next_sound(@attempt.plays_until, in_bar, expected, @slot_ms())
}

// Whether this tap is half a slot after her last slot is due, or later: by the clock, at her
// measured delay and at the delay of the bar that was `heard`.
spec fn Turn.is_after_last_slot(self, tap: Tap, heard: Hearing) -> Bool {
  every delay in [0, @measured_delay, heard.average_delay()] {
    2 * (tap.at - delay - @bar_ms()) >= -@slot_ms()
  }
}

// `expected` is the pattern that she has to repeat or change.
pub fn Turn.tap(edit self, sound: Sound, now: Int, expected: [Sound?]) {
  spec tap = Tap { sound, at: now - old @bar_starts_at() }
  claim identical(self, Turn { ..old self, attempt: @attempt })
  claim @attempt.taps
    == if (old self).collects(sound, now) { old @attempt.taps + [tap] } else { old @attempt.taps }
  claim @attempt.taps_since_count
    == old @attempt.taps_since_count
      + if (old self).collects_since_count(sound, now) { [tap] } else { [] }

  claim if (old self).is_following(expected) { @is_following(expected) }

  // A sound that's in time for any slot is judged, by the clock or at her measured delay, whatever
  // she has played before it.
  claim every slot in 0..@bar.slots {
    off = tap.at - slot * @slot_ms()
    is_in_time =
      -@slot_ms() <= 2 * off < @slot_ms() or -@slot_ms() <= 2 * (off - @measured_delay) < @slot_ms()
    if @part.is_played_by_you() and is_in_time and tap.at >= -@slot_ms() {
      @attempt.before_landing is none
        and any kept in @attempt.taps { kept.sound == sound and (kept.at - tap.at).abs() < 60 }
    }
  }

  // If her bar is within a slip of the pattern, a tap after its last slot leaves it as it was
  // heard, or else completes the pattern.
  spec so_far = (old self).hear_judged(expected)
  claim if so_far.is_close_to(expected) and @is_after_last_slot(tap, so_far) {
    @hear_judged(expected) == so_far
      or (not so_far.is_exactly(expected) and @hear_judged(expected).is_exactly(expected))
  }

  // No other tap is taken for a landing.
  claim if (old self).collects(sound, now) and @attempt.before_landing is some(heard) {
    heard == so_far and so_far.is_close_to(expected) and @is_after_last_slot(tap, so_far)
  }

  // A tap after her turn isn't judged.
  claim if @part.is_played_by_you() and now >= old @ends_at() { identical(self, old self) }

  // Two sounds that she means are over half a slot apart, even if she drags one and hurries the
  // next. At no pace is the second taken for a bounce.
  claim if @part.is_played_by_you() and tap.at >= 0 and now < old @listens_until() {
    @attempt.taps.has(tap)
      or any other in old @attempt.taps { 2 * (tap.at - other.at).abs() < @slot_ms() }
  }

  made = Tap { sound, at: now - @bar_starts_at() }
  if not @part.is_played_by_you() or now >= @listens_until() { return }
  measured = @measured_grid()
  @attempt.before_landing = landing.heard_before_landing(@attempt, made, expected, measured)
  @attempt.collect(made, measured.slot_ms)
  @attempt.plays_until = plays_until(@attempt, expected, measured)
}

// What her verdict goes by, if she stops now.
pub fn Turn.hear_judged(self, expected: [Sound?]) -> Hearing {
  // Without a landing, all her taps are heard.
  claim if @attempt.before_landing is none {
    result
      == (hear_whole(@attempt.taps_since_count, expected, @slot_ms())
        else hear(@attempt.taps, expected, @slot_ms(), @measured_delay))
  }

  landing.hear_judged(@attempt, expected, @measured_grid())
}

// Taps that all come before the bar at her measured delay were only the count, unless they're near
// to the pattern.
pub fn Turn.has_tried(self, expected: [Sound?]) -> Bool {
  measured = @measured_grid()
  if @attempt.taps.any(tap => not measured.is_before_bar(tap)) { return true }

  // No tap that's this early is a landing, so there are none to leave out.
  heard = @attempt.hear_with_landings(expected, measured)
  not heard.taps.is_empty() and heard.distance_from(expected) <= 1
}

// Whether what was heard took a tap from before the page listens.
pub fn Turn.is_early_start(self, heard: Hearing) -> Bool {
  claim result == any tap in heard.taps { tap.at < -@slot_ms() }

  heard.taps.any(tap => not is_listened_for(tap, @slot_ms()))
}
