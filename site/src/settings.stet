import json { Json }

pub table Pace is Json | label: Str | slot_ms: Int {
  stroll               | "Stroll"   | 400
  skip                 | "Skip"     | 320
  sprint               | "Sprint"   | 250
}

// The length of the bar. Anything that's named just `bar` is one of these.
pub table Bar is Json | label: Str | slots: Int {
  short               | "3 beats"  | 6
  usual               | "4 beats"  | 8
  long                | "6 beats"  | 12
}

// How much of the pattern is chalked on the ground.
pub table Chalk is Json | label: Str      | hint: Str {
  always                | "Always"        | "You can read the pattern while you repeat it."
  until_my_turn         | "Until my turn" | "The handkerchief covers the pattern while you repeat it."
  by_ear                | "By ear"        | "The pattern stays covered until you have repeated it."
}

pub data Settings is Json { pace: Pace = :skip, bar: Bar = :usual, chalk: Chalk = :until_my_turn }
