// Draws a board: a hopscotch row of slots, with her taps marked underneath.
import ./board { Board, Cell, Mark }
import ./glyph { Glyph }
import ./words { count_of }

pub view ChalkBoard(board: Board) {
  <div class="board" class.covered={board.is_covered}>
    <ol
      class="slots"
      aria-label={if board.is_covered { "The pattern, covered" } else { "The pattern" }}
    >
      for slot, cell in board.cells key slot {
        <li
          class="slot"
          class.changed={cell.is_changed}
          class.current={board.current_slot == slot}
          class.offbeat={slot % 2 == 1}
        >
          <span class="count" aria-hidden="true">{count_of(slot)}</span>
          <span class="square">
            <SlotContent cell={cell}/>
            if not board.is_covered {
              <span class="sr-only">"{cell.sound?.noun else "rest"}"</span>
            }
          </span>
        </li>
      }
    </ol>
    <div class="marks" aria-hidden="true">
      if board.countdown is some(beats) { <span class="countdown" key={beats}>"{beats}"</span> }
      for index, mark in board.marks key index {
        <span
          class="mark"
          class.wrong={mark.is_wrong}
          style.left="{percent_along(mark, board.cells.size)}%"
        >
          <Glyph sound={mark.sound}/>
        </span>
      }
    </div>
  </div>
}

// A small copy of a bar, for the panels.
pub view Strip(cells: List<Cell>) {
  <span class="strip">
    for slot, cell in cells key slot {
      <span class.changed={cell.is_changed}><SlotContent cell={cell}/></span>
    }
  </span>
}

view SlotContent(cell: Cell) {
  if cell.sound is some(sound) {
    <Glyph sound={sound}/>
  } else if cell.was is some(sound) {
    <span class="ghost-sound"><Glyph sound={sound}/></span>
  }
}

// A tap that fell outside the bar is drawn at its edge.
fn percent_along(mark: Mark, slots: Int) -> F64 {
  (100.0 * (mark.position + 0.5) / F64(slots)).clamp(0.0, 100.0)
}
