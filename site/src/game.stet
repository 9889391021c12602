// The order of play. In each round the children change the pattern until the handkerchief falls
// behind you. Then you repeat it, and offer a change of your own.
import random { Rng }
import ./attempt { Attempt }
import ./chain { Chain, Link }
import ./delay { Delay }
import ./hearing {
  Hearing, Tap, hear_whole, is_count_clear, is_played_after_count, is_played_with_delay,
}
import ./memory { Memory }
import ./neighbors { choose_change, choose_kind, choose_opening }
import ./pattern { Kind, Sound, are_one_edit_apart }
import ./players { Player, next_child }
import ./settings { Settings }
import ./turn { Part, Turn }
import ./verdict { RepeatVerdict, judge_offer, judge_repeat }

pub const round_count = 6

// The game is `waiting` when she has let her bar go by in silence, which isn't held against her.
pub type Status = playing | paused | waiting | over

// How she did with the change that the chain has at `link`.
pub data Round { link: Int, kind: Kind, verdict: RepeatVerdict }

pub type Game {
  pub readonly chain: Chain,
  pub readonly turn: Turn,
  pub readonly status: Status = :playing,
  pub readonly rounds: List<Round> = [],
  // The child who's playing, or who played last.
  pub readonly child: Player = :mina,
  // It's measured whenever she plays a pattern that we can be sure of.
  pub readonly delay: Delay,
  pub readonly is_second_offer: Bool = false,
  // How many more children will play before the handkerchief falls behind her, apart from any who
  // have to make room.
  changes_left: Int = 1,
  // The kind that she's to be tested on, while the children make room for it.
  awaited_kind: Kind? = none,
  rng: Rng,
}
  // A turn is timed for the bar that's being played.
  claim @turn.bar.slots == @chain.opening.size
  // A game keeps to its pace.
  claim @turn.slot_ms() == @turn.pace.slot_ms

pub fn Game.new(settings: Settings, seed: Int, now: Int, delay: Delay = Delay {}) -> Game {
  claim result.delay == delay and result.turn.measured_delay == (delay.measured else 0)

  var rng = random.new(seed)
  chain = Chain(choose_opening(settings.bar.slots, edit rng))
  turn = Turn {
    part: :opening,
    starts_at: now,
    pace: settings.pace,
    bar: settings.bar,
    measured_delay: delay.measured else 0,
  }

  Game { chain, turn, delay, rng }
}

pub fn Game.set_delay(edit self, delay: Delay) {
  @delay = delay
  @turn.measured_delay = delay.measured else 0
}

pub fn Game.tap(edit self, sound: Sound, now: Int) {
  spec tap = Tap { sound, at: now - old @turn.bar_starts_at() }
  spec is_collected = old @status == :playing and (old @turn).collects(sound, now)
  spec is_since_count = old @status == :playing and (old @turn).collects_since_count(sound, now)
  claim identical(self, Game { ..old self, turn: Turn { ..old @turn, attempt: @turn.attempt } })
  claim @turn.attempt.taps
    == if is_collected { old @turn.attempt.taps + [tap] } else { old @turn.attempt.taps }
  claim @turn.attempt.taps_since_count
    == old @turn.attempt.taps_since_count + if is_since_count { [tap] } else { [] }

  claim if (old @turn).is_following(@chain.latest()) { @turn.is_following(@chain.latest()) }

  if @status == :playing { @turn.tap(sound, now, @chain.latest()) }
}

pub fn Game.pause(edit self) {
  claim identical(@chain, old @chain)

  if @status == :playing { @status = :paused }
}

// The turn starts over. If it was hers, a child first plays the pattern again.
pub fn Game.resume(edit self, now: Int) {
  claim identical(@chain, old @chain) and @rounds == old @rounds

  // Only a repeat that was cut short leads to another, so no handkerchief is counted twice.
  claim if @turn.part is :recap | :repeat { old @turn.part is :recap | :repeat }

  if @status is not (:paused | :waiting) { return }
  @status = :playing
  part: Part = match @turn.part {
    :repeat => :recap
    :offer => :reminder
    else => @turn.part
  }

  @turn.begin(part, now)
}

pub spec fn finds_no_change(played: Part, next: Part) -> Bool {
  (if played == :repeat { next is :review(_, :caught) })
    and (if played == :offer { next is :answer(_, :unchanged) })
}

// Ends the turn, and begins the next. If that settles a round, it's returned, to be remembered.
pub fn Game.finish_turn(edit self, memory: Memory) -> Round? {
  require @status == :playing
  spec latest = old @chain.latest()
  spec turn = old @turn
  spec whole = hear_whole(turn.attempt.taps_since_count, latest, turn.pace.slot_ms)
  spec heard = turn.hear_judged(latest)

  // The circle waits if she hasn't tapped, and never if she has tapped in her bar.
  claim if turn.part.is_played_by_you() and turn.attempt.taps.is_empty() and whole is none {
    @status == :waiting
  }

  claim if @status == :waiting {
    identical(self, Game { ..old self, status: :waiting })
      and result is none
      and turn.part.is_played_by_you()
      and every tap in turn.attempt.taps { 2 * (tap.at - turn.measured_delay) < -turn.pace.slot_ms }
  }

  // The next turn begins as this one ends, which is on a beat.
  claim if @status == :playing { @turn.starts_at == turn.ends_at() }

  // No tap is carried into the next turn.
  claim if @status == :playing { @turn.attempt == Attempt {} }

  // A child's new pattern is one edit from the last, and so is one that's accepted from her.
  // Nothing else alters the pattern.
  claim if @status == :playing and @turn.part is (:change | :answer(_, :accepted(_))) {
    are_one_edit_apart(latest, @chain.latest())
  } else {
    @chain.latest() == latest
  }

  // An offer is accepted just when her taps are heard as one edit, and the ring then goes on from
  // what was heard, in her name.
  claim if turn.part == :offer and @status == :playing {
    (@turn.part is :answer(_, :accepted(_))) == heard.is_one_edit_from(latest)
      and if @turn.part is :answer(_, :accepted(change)) {
        @chain.links == old @chain.links + [Link { author: :you, change, pattern: heard.pattern }]
      }
  }

  // A repeat is caught just when her taps are heard as the newest version. It settles one round,
  // which is put down to the newest change.
  claim (result is not none) == (turn.part == :repeat and @status == :playing)
  claim if result is some(round) {
    (round.verdict == :caught) == heard.is_exactly(latest)
      and @turn.part == :review(heard, round.verdict)
      and @chain.links.last() is some(newest)
      and round.link == @chain.links.size - 1
      and round.kind == newest.change.kind()
      and round.verdict == judge_repeat(heard, latest, newest.change)
      and @rounds == old @rounds + [round]
  } else {
    @rounds == old @rounds
  }

  // Her delay is only measured from a bar that was the pattern, and the next turn allows for it.
  claim if @status == :playing { @turn.measured_delay == (@delay.measured else 0) }
  claim @delay == old @delay or @turn.part is :review(_, :caught) | :answer(_, :unchanged)

  // One bar never moves it by over a slot, unless the measure before was much the same.
  claim if old @delay.measured is some(was) {
    @delay.measured is some(measured)
      and ((measured - was).abs() <= turn.pace.slot_ms
        or (old @delay.last_measure is some(last)
          and 2 * (measured - last).abs() <= turn.pace.slot_ms))
  }

  // If all her taps since the count began are the pattern, it's the pattern. If she came in early,
  // that says nothing about her delay.
  claim if whole is not none { finds_no_change(turn.part, @turn.part) }
  claim if turn.is_early_start(heard) { @delay == old @delay }

  // If she plays the pattern with a steady delay, her repeat is caught and her offer has no change.
  claim every delay: Int {
    if not turn.attempt.taps.is_empty()
        and is_played_with_delay(turn.attempt.taps, latest, turn.pace.slot_ms, delay) {
      finds_no_change(turn.part, @turn.part)
    }
  }

  // That's still so if she's early enough for the page not to have been listening.
  claim every delay: Int {
    if not turn.attempt.taps_since_count.is_empty()
        and is_played_with_delay(turn.attempt.taps_since_count, latest, turn.pace.slot_ms, delay)
        and 4 * delay >= -11 * turn.pace.slot_ms {
      finds_no_change(turn.part, @turn.part)
    }
  }

  // It's also so if she has tapped along with the count.
  claim every delay: Int {
    if is_played_after_count(turn.attempt.taps, latest, turn.pace.slot_ms, delay)
        and is_count_clear(turn.attempt.taps, turn.pace.slot_ms, delay, turn.measured_delay) {
      finds_no_change(turn.part, @turn.part)
    }
  }

  if @turn.part.is_played_by_you() and not @turn.has_tried(@chain.latest()) {
    @status = :waiting
    return none
  }

  match @turn.part {
    :opening | :change => @go_round(memory)
    :echo => @make_change(memory)
    :recap => @begin(:repeat)
    :repeat => return @review_repeat()
    :review(_, verdict) => @begin(if verdict == :caught { :offer } else { :reminder })
    :reminder => @begin(:offer)
    :offer => @answer_offer()
    :answer(_, verdict) => @follow_answer(verdict is :accepted(_), memory)
  }

  none
}

fn Game.begin(edit self, take part: Part) {
  @turn.begin(part, @turn.ends_at())
  @turn.measured_delay = @delay.measured else 0
}

fn Game.go_round(edit self, memory: Memory) {
  if @changes_left == 0 { return @begin(:repeat) }
  @child = next_child(@child)

  // Once she has seen how it goes, the handkerchief sometimes falls behind someone else.
  if not @rounds.is_empty() and @rng.below(5) == 0 { return @begin(:echo) }
  @make_change(memory)
}

// Only the change that she'll have to catch leans toward her weak kinds. If the bar has no room for
// that kind, this child makes some, and leaves the change to the next.
fn Game.make_change(edit self, memory: Memory) {
  leaning = if @changes_left == 1 { memory } else { Memory {} }
  kind = @awaited_kind.take() else choose_kind(@chain, leaning, edit @rng)
  change = choose_change(@chain, kind, edit @rng)
  if change.kind() == kind { @changes_left -= 1 } else { @awaited_kind = kind }
  @chain.pass_on(@child, change)
  @begin(:change)
}

fn Game.listen(edit self) -> Hearing {
  heard = @turn.hear_judged(@chain.latest())
  if heard.is_exactly(@chain.latest()) and not @turn.is_early_start(heard) {
    @delay.record(heard.average_delay(), @turn.slot_ms())
  }

  heard
}

fn Game.review_repeat(edit self) -> Round {
  link = @chain.links.size - 1
  change = @chain.links[link].change
  heard = @listen()
  verdict = judge_repeat(heard, @chain.latest(), change)
  round = Round { link, kind: change.kind(), verdict }
  @rounds.push(round)
  @is_second_offer = false
  @begin(:review(heard, verdict))
  round
}

fn Game.answer_offer(edit self) {
  heard = @listen()
  verdict = judge_offer(heard, @chain.latest())
  if verdict is :accepted(change) { @chain.pass_on(:you, change) }
  @begin(:answer(heard, verdict))
}

fn Game.follow_answer(edit self, was_accepted: Bool, memory: Memory) {
  if not was_accepted and not @is_second_offer {
    @is_second_offer = true
    return @begin(:reminder)
  }

  if @rounds.size >= round_count {
    @status = :over
    return
  }

  // The runs get longer as the game goes on, and she never knows which child is the last.
  @changes_left = 1 + @rng.below(min(@rounds.size + 1, 4))
  @go_round(memory)
}

pub fn Game.catches(self) -> Int { @rounds.count(round => round.verdict == :caught) }

pub fn Game.changes_of_yours(self) -> Int { @chain.links.count(link => link.author == :you) }
