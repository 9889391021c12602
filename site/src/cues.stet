// What's heard, and when: the pulse, the children's patterns, and the bells between them.
import ./game { Game }
import ./pattern { Sound }
import ./players { Player }
import ./practice { Practice }
import ./synth { Voice }
import ./turn { Part, Turn }

// `pitch` is in semitones from the voice's own, and `pan` runs from -1 on the left to 1.
pub data Cue { at: Int, voice: Voice, volume: F64, pitch: F64 = 0.0, pan: F64 = 0.0 }

// Each child is heard from where she stands, and has her own note of the playground scale.
table place(player: Player) -> (F64, Int) {
  :you  => (0.0, 0)
  :mina => (-0.7, 0)
  :theo => (-0.5, 2)
  :ada  => (0.0, 4)
  :kofi => (0.5, 7)
  :yuki => (0.7, 9)
}

table voice_of(sound: Sound) -> Voice {
  :clap  => :clap
  :knees => :knees
  :stamp => :stamp
}

pub fn body_sound(sound: Sound, player: Player, at: Int) -> Cue {
  (pan, note) = place(player)
  Cue { at, voice: voice_of(sound), volume: 0.8, pitch: F64(note) / 6.0, pan }
}

pub spec fn Cue.is_body_sound(self) -> Bool { @voice is not (:tick | :bell) }

// Whether these cues are the pattern: one for each of its sounds, squarely on its slot.
pub spec fn is_performance(cues: [Cue], pattern: [Sound?], starts_at: Int, slot_ms: Int) -> Bool {
  cues.size == pattern.count(slot => slot is not none) and every slot in 0..pattern.size {
    pattern[slot] is none or any cue in cues {
      cue.at == starts_at + slot * slot_ms
        and (pattern[slot], cue.voice) is ((some(:clap), :clap)
          | (some(:knees), :knees)
          | (some(:stamp), :stamp))
    }
  }
}

// The cues for one playing of a pattern.
pub fn pattern_cues(pattern: [Sound?], player: Player, starts_at: Int, slot_ms: Int) -> List<Cue> {
  claim is_performance(result, pattern, starts_at, slot_ms)
  claim every cue in result { cue.is_body_sound() }

  var cues = List<Cue>()
  for slot, content in pattern {
    if content is some(sound) {
      cues.push(body_sound(sound, player, starts_at + slot * slot_ms))
    }
  }

  cues
}

// A tick on each beat after `from`, up to and including `to`.
pub fn pulse(from: Int, to: Int, beat_ms: Int) -> List<Cue> {
  List.filled_by((to - from) / beat_ms, beat => Cue {
    at: from + (beat + 1) * beat_ms,
    voice: :tick,
    volume: 0.13,
  })
}

// A tune for the lead-in, as (slot, note). Her count is three even notes that climb to the bar.
fn tune(part: Part, child_note: Int) -> List<(Int, Int)> {
  match part {
    :change | :reminder => [(2, child_note)]
    :opening | :recap => [(2, 7), (4, 4), (6, child_note)]
    :echo => [(1, 12), (2, 9), (4, child_note), (6, child_note)]
    :repeat => [(1, 19), (2, 12), (4, 14), (6, 16)]
    :offer => [(2, 12), (4, 14), (6, 16)]
    :review(_, :caught) | :answer(_, :accepted(_)) => [(1, 4), (2, 7), (3, 9), (4, 12)]
    :review(_, _) | :answer(_, _) => [(1, -3), (2, -5)]
  }
}

// A turn's cues come after its start, and up to its end. Its first beat belongs to the turn before,
// since a sound has to be scheduled a little ahead.
pub fn cues_for(game: Game) -> List<Cue> {
  // In each of a child's turns she plays the newest version, at the game's pace. In the other turns
  // nobody claps, slaps or stamps but you.
  claim {
    played = result.filter(cue => cue.is_body_sound())
    if game.turn.part is :opening | :change | :echo | :recap | :reminder {
      is_performance(played, game.chain.latest(), game.turn.bar_starts_at(), game.turn.pace.slot_ms)
    } else {
      played.is_empty()
    }
  }

  turn_cues(game.turn, game.child, game.chain.latest())
}

pub fn practice_cues(practice: Practice) -> List<Cue> {
  // The child plays the entry's version before, and then its version after, with the slots of this
  // try. In the other turns nobody claps, slaps or stamps but you.
  claim {
    played = result.filter(cue => cue.is_body_sound())
    (starts_at, slot_ms) = (practice.turn.bar_starts_at(), practice.turn.slot_ms())
    match practice.turn.part {
      :opening => is_performance(played, practice.miss.before, starts_at, slot_ms)
      :change => is_performance(played, practice.miss.after, starts_at, slot_ms)
      else => played.is_empty()
    }
  }

  turn_cues(practice.turn, practice.miss.child, practice.version())
}

fn turn_cues(turn: Turn, child: Player, pattern: [Sound?]) -> List<Cue> {
  claim {
    played = result.filter(cue => cue.is_body_sound())
    if turn.part.is_played_by_child() {
      is_performance(played, pattern, turn.bar_starts_at(), turn.slot_ms())
    } else {
      played.is_empty()
    }
  }

  var cues = pulse(turn.starts_at, turn.ends_at(), turn.beat_ms())
  (pan, child_note) = place(if turn.part.is_played_by_child() { child } else { :you })
  for (slot, note) in tune(turn.part, child_note) {
    invariant every cue in cues { not cue.is_body_sound() }

    at = turn.starts_at + slot * turn.slot_ms()
    cues.push(Cue { at, voice: :bell, volume: 0.2, pitch: F64(note), pan })
  }

  if not turn.part.is_played_by_child() { return cues }
  hers = pattern_cues(pattern, child, turn.bar_starts_at(), turn.slot_ms())

  // The pulse and the bells add nothing to her pattern.
  prove identical((cues + hers).filter(cue => cue.is_body_sound()), hers)
  cues + hers
}
