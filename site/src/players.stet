// The people in the circle, in the order in which they sit.
import json { Json }

pub table Player is Json | title: Str {
  you                    | "You"
  mina                   | "Mina"
  theo                   | "Theo"
  ada                    | "Ada"
  kofi                   | "Kofi"
  yuki                   | "Yuki"
}

// The pattern passes you by unless you have the handkerchief.
pub table next_child(player: Player) -> Player {
  :you or :yuki => :mina
  :mina         => :theo
  :theo         => :ada
  :ada          => :kofi
  :kofi         => :yuki
}

claim every player: Player { next_child(player) != :you }
