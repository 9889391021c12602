import ./fixtures {
  after_turns, at_first_repeat, miss_of, play_in_game, practice_at, tap_in_game, taps_of,
}
import ./memory { Memory }
import ./pattern { from_letters }
import ./practice { Step }
import ./settings { Settings }

fn sounds(board: Board) -> List<Sound?> { board.cells.map(cell => cell.sound) }

test "a child's change appears only as she plays it" {
  game = after_turns(1)
  before = board_for(game, :always, game.turn.bar_starts_at() - 1)
  after = board_for(game, :always, game.turn.ends_at() - 1)
  expect sounds(before) == game.chain.opening and before.current_slot is none
  expect sounds(after) == game.chain.latest() and after.current_slot == 7
}

test "each chalk setting covers what it says" {
  covered_in =
    [1, 2].map(turns => Chalk.all.map(chalk => board_for(after_turns(turns), chalk, 0).is_covered))
  expect covered_in[0] == [false, false, true]
  expect covered_in[1] == [false, true, true]
}

test "a shift is pointed out at both ends, with a ghost where the sound was" {
  expect compare(from_letters("SC."), from_letters("S.C")) == [
    Cell { sound: :stamp },
    Cell { is_changed: true, was: :clap },
    Cell { sound: :clap, is_changed: true },
  ]
}

test "once judged, her marks line up without her delay, and a stray one is wrong" {
  var game = at_first_repeat()
  latest = game.chain.latest()
  slots =
    List.filled_by(8, slot => slot).filter(slot => latest[slot] is not none).map(slot => F64(slot))
  game.tap(:clap, game.turn.bar_starts_at() - 320 + 200)
  tap_in_game(edit game, taps_of(latest, 320, delay: 200))
  _ = game.finish_turn(Memory {})
  marks = board_for(game, :by_ear, 0).marks
  expect marks.filter(mark => not mark.is_wrong).map(mark => mark.position) == slots
  expect marks.first() == Mark { sound: :clap, position: -1.0, is_wrong: true }
}

test "by ear, no turn shows a version before she has tried to repeat it" (seed: u8) {
  var game = Game(Settings {}, seed, 0), pauses = 0
  while game.status == :playing {
    // She pauses once in each repeat, so that there's a recap too.
    if game.turn.part == :repeat and pauses == game.rounds.size {
      game.pause()
      game.resume(game.turn.starts_at)
      pauses += 1
    }

    is_secret = game.rounds.last()?.link != game.chain.links.size - 1
    if is_secret or game.turn.part == :echo { expect board_for(game, :by_ear, 0).is_covered }
    play_in_game(edit game, game.chain.latest())
    _ = game.finish_turn(Memory {})
  }
}

test "a practice chalks each version with the change marked, through her bar, except at step 3" {
  step = each(Step.all)
  var practice = practice_at(step, miss: miss_of("SC..C.", "S.C.C.")), shown = List<List<Cell>>()
  for _ in 0..3 {
    shown.push(practice_board(practice, 0).cells[..3])
    practice.tap(:clap, practice.turn.bar_starts_at())
    practice.finish_turn()
  }

  (stamp, clap) = (Cell { sound: :stamp }, Cell { sound: :clap, is_changed: true })
  before: List<Cell> = [stamp, clap, Cell { is_changed: true }]
  after: List<Cell> = [stamp, Cell { is_changed: true, was: :clap }, clap]
  covered = List.filled(3, Cell {})
  expect shown == if step == :by_ear { [covered, covered, covered] } else { [before, after, after] }
  expect practice.turn.part is :review(_, :missed)
    and practice_board(practice, 0).cells[..3] == after
}
