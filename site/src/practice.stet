// Practicing one miss. A try has the turns that a game begins with: the child opens with the
// version before and changes it to the version after, and then she repeats that and is reviewed.
import ./attempt { Attempt }
import ./delay { Delay }
import ./game { Status }
import ./hearing { Tap, hear_whole, is_count_clear, is_played_after_count, is_played_with_delay }
import ./misses { Miss }
import ./pattern { Pattern, Sound }
import ./turn { Part, Turn }
import ./verdict { RepeatVerdict, judge_repeat }

pub table Step | number: Int | label: Str {
  slow         | 1           | "Slowly"
  at_pace      | 2           | "Up to speed"
  by_ear       | 3           | "By ear"
}

table step_after(step: Step, verdict: RepeatVerdict) -> Step {
  :slow    | :caught  => :at_pace
  :slow    | _        => :slow
  :at_pace | :caught  => :by_ear
  :at_pace | :slipped => :at_pace
  :at_pace | :missed  => :slow
  :by_ear  | :missed  => :at_pace
  :by_ear  | _        => :by_ear
}

pub type Practice {
  pub readonly miss: Miss,
  // The step of this try. A verdict moves it when the next try begins.
  pub readonly step: Step = :slow,
  pub readonly turn: Turn,
  pub readonly status: Status = :playing,
}
  // The bar and the pace are the entry's, and only step 1 is slow.
  claim @turn.bar.slots == @miss.after.size and @turn.pace == @miss.pace
  claim 2 * @turn.slot_ms() == @miss.pace.slot_ms * if @step.number == 1 { 3 } else { 2 }
  // There's no offer.
  claim @turn.part is :opening | :change | :repeat | :review(_, _)
  // It's over just when she has caught it at step 3.
  claim (@status == :over) == (@step.number == 3 and @turn.part is :review(_, :caught))

pub fn Practice.new(miss: Miss, now: Int, delay: Delay = Delay {}) -> Practice {
  claim result.miss == miss and result.step.number == 1 and result.turn.part == :opening
  claim result.turn.measured_delay == (delay.measured else 0)

  turn = Turn {
    part: :opening,
    starts_at: now,
    pace: miss.pace,
    is_slow: true,
    bar: miss.bar(),
    measured_delay: delay.measured else 0,
  }

  Practice { miss, turn }
}

pub fn Practice.set_delay(edit self, delay: Delay) { @turn.measured_delay = delay.measured else 0 }

// The version that this turn is about.
pub fn Practice.version(self) -> Pattern {
  if @turn.part == :opening { @miss.before } else { @miss.after }
}

// Whether the page has to keep both versions and the change from her, even during a pause.
pub fn Practice.is_secret(self) -> Bool { @step == :by_ear and @turn.part is not :review(_, _) }

pub fn Practice.tap(edit self, sound: Sound, now: Int) {
  if @status == :playing { @turn.tap(sound, now, @miss.after) }
}

pub fn Practice.pause(edit self) {
  claim identical(self, Practice { ..old self, status: @status })

  if @status == :playing { @status = :paused }
}

// A catch goes up a step, a slip stays, and a miss goes down one, but not below 1. A try that has
// had no verdict is made again.
spec fn Practice.is_next_try_after(self, earlier: Practice) -> Bool {
  @turn.part == :opening
    and @step.number == match earlier.turn.part {
      :review(_, :caught) => earlier.step.number + 1
      :review(_, :missed) => max(earlier.step.number - 1, 1)
      else => earlier.step.number
    }
}

pub fn Practice.resume(edit self, now: Int) {
  claim @miss == old @miss and @turn.measured_delay == old @turn.measured_delay
  claim if old @status is :paused | :waiting {
    @status == :playing and @is_next_try_after(old self)
  } else {
    identical(self, old self)
  }

  if @status is not (:paused | :waiting) { return }
  @status = :playing
  @begin_try(now)
}

// Ends the turn, and begins the next.
pub fn Practice.finish_turn(edit self) {
  require @status == :playing
  spec turn = old @turn
  spec after = old @miss.after
  spec whole = hear_whole(turn.attempt.taps_since_count, after, turn.slot_ms())
  spec heard = turn.hear_judged(after)

  // She goes on with the same two versions, and her delay isn't measured.
  claim @miss == old @miss and @turn.measured_delay == turn.measured_delay

  // The next turn begins as this one ends, which is on a beat.
  claim @status == :waiting or @turn.starts_at == turn.ends_at()

  // Her bar is heard and judged as a repeat is in a game.
  claim @status == :waiting or match turn.part {
    :opening => @turn.part == :change and @step == old @step
    :change => @turn.part == :repeat and @step == old @step
    :repeat => @turn.part == :review(heard, judge_repeat(heard, after, @miss.change()))
      and @step == old @step
    else => @is_next_try_after(old self)
  }

  // It waits if she hasn't tapped, and never if she has tapped in her bar.
  claim if turn.part == :repeat and turn.attempt.taps.is_empty() and whole is none {
    @status == :waiting
  }

  claim if @status == :waiting {
    identical(self, Practice { ..old self, status: :waiting })
      and turn.part == :repeat
      and every tap in turn.attempt.taps { 2 * (tap.at - turn.measured_delay) < -turn.slot_ms() }
  } else {
    @turn.attempt == Attempt {}
  }

  // If she plays the version after with a steady delay, it's caught at any step. That's so if she
  // has tapped along with the count, and if she's too early for the page to have been listening.
  claim every delay: Int {
    slot_ms = turn.slot_ms()
    is_after_count = is_played_after_count(turn.attempt.taps, after, slot_ms, delay)
      and is_count_clear(turn.attempt.taps, slot_ms, delay, turn.measured_delay)
    is_whole = not turn.attempt.taps_since_count.is_empty()
      and is_played_with_delay(turn.attempt.taps_since_count, after, slot_ms, delay)
      and 4 * delay >= -11 * slot_ms
    if turn.part == :repeat and (is_after_count or is_whole) { @turn.part is :review(_, :caught) }
  }

  now = @turn.ends_at()
  match @turn.part {
    :opening => @turn.begin(:change, now)
    :change => @turn.begin(:repeat, now)
    :repeat => if @turn.has_tried(@miss.after) { @review(now) } else { @status = :waiting }
    else => @begin_try(now)
  }
}

fn Practice.review(edit self, now: Int) {
  proved require @status == :playing

  heard = @turn.hear_judged(@miss.after)
  verdict = judge_repeat(heard, @miss.after, @miss.change())
  @turn.begin(:review(heard, verdict), now)
  if @step == :by_ear and verdict == :caught { @status = :over }
}

fn Practice.begin_try(edit self, now: Int) {
  proved require @status == :playing

  if @turn.part is :review(_, verdict) { @step = step_after(@step, verdict) }
  @turn.is_slow = @step == :slow
  @turn.begin(:opening, now)
}
