// What's chalked in the middle of the circle: the bar, and under it a mark for each of her taps.
import ./game { Game }
import ./hearing { Hearing }
import ./pattern { Sound }
import ./settings { Chalk }

// `was` is what a slot that's pointed out as changed used to hold.
pub data Cell { sound: Sound? = none, is_changed: Bool = false, was: Sound? = none }

// `position` is in slots, with her steady delay taken out.
pub data Mark { sound: Sound, position: F64, is_wrong: Bool = false }

pub data Board {
  cells: List<Cell>,
  is_covered: Bool = false,
  current_slot: Int? = none,
  marks: List<Mark> = [],
  // The beats that are left before she begins.
  countdown: Int? = none,
}

pub fn board_for(game: Game, chalk: Chalk, now: Int) -> Board {
  // A covered board gives nothing away, even to a screen reader.
  claim if result.is_covered {
    every cell in result.cells { cell == Cell {} }
  }

  slot = game.turn.slot_at(now)
  is_covered = is_hidden(game, chalk)
  Board {
    cells: if is_covered {
      List.filled(game.turn.bar.slots, Cell {})
    } else {
      cells_for(game, slot)
    },
    is_covered,
    current_slot: if 0 <= slot < game.turn.bar.slots { slot } else { none },
    marks: marks_for(game),
    countdown: if game.turn.part.is_played_by_you() and -6 <= slot < 0 {
      (1 - slot) / 2
    } else {
      none
    },
  }
}

fn is_hidden(game: Game, chalk: Chalk) -> Bool {
  match chalk {
    :always => false
    :until_my_turn => game.turn.part == :repeat
    :by_ear => game.turn.part is :opening | :change | :echo | :recap | :repeat
  }
}

fn cells_for(game: Game, current_slot: Int) -> List<Cell> {
  latest = game.chain.latest()
  previous = game.chain.before(max(game.chain.links.size - 1, 0))
  match game.turn.part {
    // The chalk is redrawn as the child plays, so her change can't be seen before it's heard.
    :change => List.filled_by(latest.size, slot => Cell {
      sound: if slot <= current_slot { latest[slot] } else { previous[slot] },
    })
    :review(_, _) | :answer(_, :accepted(_)) => compare(previous, latest)
    :reminder if not game.is_second_offer => compare(previous, latest)
    else => plain(latest)
  }
}

pub fn plain(pattern: [Sound?]) -> List<Cell> { pattern.map(sound => Cell { sound }) }

pub fn compare(before: [Sound?], after: [Sound?]) -> List<Cell> {
  require before.size == after.size

  List.filled_by(after.size, slot => {
    is_changed = before[slot] != after[slot]
    Cell { sound: after[slot], is_changed, was: if is_changed { before[slot] } else { none } }
  })
}

fn marks_for(game: Game) -> List<Mark> {
  if game.turn.part is :review(heard, _) | :answer(heard, _) {
    return judged_marks(heard, game.chain.latest())
  }

  slot_ms = F64(game.turn.slot_ms())
  game.turn.taps.map(tap => Mark {
    sound: tap.sound,
    position: F64(tap.at - game.turn.usual_delay) / slot_ms,
  })
}

fn judged_marks(heard: Hearing, pattern: [Sound?]) -> List<Mark> {
  delay = heard.average_delay()
  List.filled_by(heard.taps.size, index => {
    tap = heard.taps[index]
    is_right = heard.matches.find(some(index)) is some(slot) and pattern[slot] == tap.sound
    Mark {
      sound: tap.sound,
      position: F64(tap.at - delay) / F64(heard.grid.slot_ms),
      is_wrong: not is_right,
    }
  })
}
