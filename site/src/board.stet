// What's chalked in the middle of the circle: the bar, and under it a mark for each of her taps.
import ./attempt { count_beats }
import ./game { Game }
import ./hearing { Hearing }
import ./pattern { Sound }
import ./practice { Practice }
import ./settings { Chalk }
import ./turn { Turn }

// `was` is what a slot that's pointed out as changed used to hold.
pub data Cell { sound: Sound? = none, is_changed: Bool = false, was: Sound? = none }

// `position` is in slots, with her steady delay taken out.
pub data Mark { sound: Sound, position: F64, is_wrong: Bool = false }

pub data Board {
  cells: List<Cell>,
  is_covered: Bool = false,
  current_slot: Int? = none,
  marks: List<Mark> = [],
  // The beats that are left before she begins.
  countdown: Int? = none,
}

pub fn board_for(game: Game, chalk: Chalk, now: Int) -> Board {
  // A covered board gives nothing away, even to a screen reader.
  claim if result.is_covered {
    every cell in result.cells { cell == Cell {} }
  }

  cells = if is_hidden(game, chalk) { none } else { some(cells_for(game, game.turn.slot_at(now))) }
  turn_board(game.turn, game.chain.latest(), cells, now)
}

pub fn practice_board(practice: Practice, now: Int) -> Board {
  // At step 3 it gives nothing away until her verdict. Otherwise it shows the version that's being
  // played, and marks just the slots that the change touches.
  spec miss = practice.miss
  claim result.is_covered == (practice.step.number == 3 and practice.turn.part is not :review(_, _))
  claim result.cells.size == miss.after.size and every slot, cell in result.cells {
    if result.is_covered {
      cell == Cell {}
    } else {
      cell.is_changed == (miss.before[slot] != miss.after[slot])
        and cell.sound
          == if practice.turn.part == :opening { miss.before[slot] } else { miss.after[slot] }
    }
  }

  turn_board(practice.turn, practice.miss.after, practice_cells(practice), now)
}

fn practice_cells(practice: Practice) -> List<Cell>? {
  miss = practice.miss
  if practice.is_secret() { return none }
  if practice.turn.part != :opening { return compare(miss.before, miss.after) }

  // The change is still to come, so no sound has left a ghost.
  compare(miss.after, miss.before).map(cell => Cell { ..cell, was: none })
}

// With no `cells`, it's covered.
fn turn_board(turn: Turn, expected: [Sound?], take cells: List<Cell>?, now: Int) -> Board {
  slot = turn.slot_at(now)
  is_counting = turn.part.is_played_by_you() and -2 * count_beats <= slot < 0
  Board {
    is_covered: cells is none,
    cells: cells else List.filled(turn.bar.slots, Cell {}),
    current_slot: if 0 <= slot < turn.bar.slots { slot } else { none },
    marks: marks_for(turn, expected),
    countdown: if is_counting { (1 - slot) / 2 } else { none },
  }
}

fn is_hidden(game: Game, chalk: Chalk) -> Bool {
  match chalk {
    :always => false
    :until_my_turn => game.turn.part == :repeat
    :by_ear => game.turn.part is :opening | :change | :echo | :recap | :repeat
  }
}

fn cells_for(game: Game, current_slot: Int) -> List<Cell> {
  latest = game.chain.latest()
  previous = game.chain.before(max(game.chain.links.size - 1, 0))
  match game.turn.part {
    // The chalk is redrawn as the child plays, so her change can't be seen before it's heard.
    :change => List.filled_by(latest.size, slot => Cell {
      sound: if slot <= current_slot { latest[slot] } else { previous[slot] },
    })
    :review(_, _) | :answer(_, :accepted(_)) => compare(previous, latest)
    :reminder if not game.is_second_offer => compare(previous, latest)
    else => plain(latest)
  }
}

pub fn plain(pattern: [Sound?]) -> List<Cell> { pattern.map(sound => Cell { sound }) }

pub fn compare(before: [Sound?], after: [Sound?]) -> List<Cell> {
  require before.size == after.size

  List.filled_by(after.size, slot => {
    is_changed = before[slot] != after[slot]
    Cell { sound: after[slot], is_changed, was: if is_changed { before[slot] } else { none } }
  })
}

fn marks_for(turn: Turn, expected: [Sound?]) -> List<Mark> {
  if turn.part is :review(heard, _) | :answer(heard, _) { return judged_marks(heard, expected) }

  slot_ms = F64(turn.slot_ms())
  turn.attempt.taps.map(tap => Mark {
    sound: tap.sound,
    position: F64(tap.at - turn.measured_delay) / slot_ms,
  })
}

fn judged_marks(heard: Hearing, pattern: [Sound?]) -> List<Mark> {
  delay = heard.average_delay()
  List.filled_by(heard.taps.size, index => {
    tap = heard.taps[index]
    is_right = heard.matches.find(some(index)) is some(slot) and pattern[slot] == tap.sound
    Mark {
      sound: tap.sound,
      position: F64(tap.at - delay) / F64(heard.grid.slot_ms),
      is_wrong: not is_right,
    }
  })
}
