// What the tests of the rules share: her taps, and turns, games and practices to make them in.
import ./game { Game }
import ./hearing { Tap }
import ./memory { Memory }
import ./misses { Miss }
import ./pattern { Sound, from_letters }
import ./players { Player }
import ./practice { Practice, Step }
import ./settings { Pace, Settings }
import ./turn { Part, Turn }

// A tap for each sound, timed from the start of the bar. Each slot is out by its own wobble.
pub fn taps_of(pattern: [Sound?], slot_ms: Int, delay: Int = 0, wobbles: [Int] = []) -> List<Tap> {
  var taps = List<Tap>()
  for slot, content in pattern {
    sound = content else continue
    taps.push(Tap { sound, at: slot * slot_ms + delay + (wobbles.get(slot) else 0) })
  }

  taps
}

// A tap on each of the count's last `beats`.
pub fn taps_on_count(sound: Sound, beats: Size, slot_ms: Int, delay: Int) -> List<Tap> {
  List.filled_by(beats, beat => Tap { sound, at: 2 * (beat - beats) * slot_ms + delay })
}

// Each tap is written as a letter and a time in her bar, as in "S0 C640".
pub fn read_taps(written: Str) -> List<Tap> {
  written.words().list().map(word => Tap {
    sound: from_letters(word)[0] else panic("no such sound"),
    at: word[1..].to_int() else panic("no such time"),
  })
}

// `asked` is the pattern that she has to repeat or change.
pub fn tap_in_turn(edit turn: Turn, taps: [Tap], asked: [Sound?]) {
  for tap in taps { turn.tap(tap.sound, turn.bar_starts_at() + tap.at, asked) }
}

pub fn tap_in_game(edit game: Game, taps: [Tap]) {
  for tap in taps { game.tap(tap.sound, game.turn.bar_starts_at() + tap.at) }
}

pub fn tap_in_practice(edit practice: Practice, taps: [Tap]) {
  for tap in taps {
    practice.tap(tap.sound, practice.turn.bar_starts_at() + tap.at)
  }
}

pub fn play_in_turn(edit turn: Turn, played: [Sound?], asked: [Sound?], delay: Int = 0) {
  tap_in_turn(edit turn, taps_of(played, turn.slot_ms(), delay: delay), asked)
}

pub fn play_in_game(edit game: Game, played: [Sound?], delay: Int = 0) {
  tap_in_game(edit game, taps_of(played, game.turn.slot_ms(), delay: delay))
}

pub fn play_in_practice(edit practice: Practice, played: [Sound?], delay: Int = 0) {
  tap_in_practice(edit practice, taps_of(played, practice.turn.slot_ms(), delay: delay))
}

// A new game opens, Theo makes his change in its second turn, and its third is her repeat.
pub fn after_turns(count: Int, seed: Int = 1, settings: Settings = Settings {}) -> Game {
  var game = Game(settings, seed, 0)
  for _ in 0..count { _ = game.finish_turn(Memory {}) }
  game
}

pub fn at_first_repeat(seed: Int = 1, settings: Settings = Settings {}) -> Game {
  game = after_turns(2, seed: seed, settings: settings)
  expect game.turn.part == :repeat
  game
}

pub fn miss_of(before: Str, after: Str, child: Player = :theo, pace: Pace = :skip) -> Miss {
  Miss { before: from_letters(before), after: from_letters(after), child, pace }
}

pub const theos_swap = miss_of("S.C.C...", "S.C.K...")

// The start of her first try at this step, when she has caught it at each step before.
pub fn practice_at(step: Step, miss: Miss = theos_swap) -> Practice {
  var practice = Practice(miss, 0)
  while practice.step != step {
    play_in_practice(edit practice, miss.after)
    practice.finish_turn()
  }

  practice
}
