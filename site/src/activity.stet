// A game or a practice, for code that shows or plays one and needn't know which it has.
import ./board { Board, board_for, practice_board }
import ./cues { Cue, cues_for, practice_cues }
import ./game { Game, Status }
import ./practice { Practice }
import ./scene { Scene, game_scene, practice_scene }
import ./settings { Chalk }
import ./turn { Turn }
import ./words { Caption, game_caption, practice_caption }

pub type Activity = game(Game) | practice(Practice)

pub fn Activity.status(self) -> Status {
  match self {
    :game(game) => game.status
    :practice(practice) => practice.status
  }
}

pub fn Activity.turn(self) -> read Turn {
  match self {
    :game(game) => game.turn
    :practice(practice) => practice.turn
  }
}

pub fn Activity.cues(self) -> List<Cue> {
  match self {
    :game(game) => cues_for(game)
    :practice(practice) => practice_cues(practice)
  }
}

pub fn Activity.scene(self) -> Scene {
  match self {
    :game(game) => game_scene(game)
    :practice(practice) => practice_scene(practice)
  }
}

pub fn Activity.caption(self) -> Caption {
  match self {
    :game(game) => game_caption(game)
    :practice(practice) => practice_caption(practice)
  }
}

// A practice goes by its step, and not by her choice of `chalk`.
pub fn Activity.board(self, chalk: Chalk, now: Int) -> Board {
  match self {
    :game(game) => board_for(game, chalk, now)
    :practice(practice) => practice_board(practice, now)
  }
}
