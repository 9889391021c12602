import ./fixtures { play_in_game, practice_at, theos_swap }
import ./memory { Memory }
import ./misses { Miss }
import ./practice { Step }
import ./scene { spot }
import ./settings { Bar, Pace, Settings }

// The session only schedules a cue that's after its turn's start, and no later than its end.
test "every cue falls inside its turn, and can be heard, a child's from her side of the ring" (
  seed: u8,
) {
  var game = Game(Settings { pace: each(Pace.all), bar: each(Bar.all) }, seed, 0)
  while game.status == :playing {
    play_in_game(edit game, game.chain.latest())
    for cue in cues_for(game) {
      expect game.turn.starts_at < cue.at <= game.turn.ends_at()
      expect cue.volume >= if cue.voice is :tick | :bell { 0.1 } else { 0.5 }
      if cue.voice is :tick | :bell { continue }
      x = spot(game.child).x
      expect (cue.pan < 0.0) == (x < 480.0) and (cue.pan > 0.0) == (x > 480.0)
    }

    _ = game.finish_turn(Memory {})
  }
}

test "in a practice the child plays one version and then the other, slowly at step 1" {
  (pace, step, beat_ms) = each(
    (Pace.skip, Step.slow, 960),
    (:skip, :at_pace, 640),
    (:skip, :by_ear, 640),
    (:stroll, :slow, 1200),
    (:sprint, :slow, 750),
  )

  var practice = practice_at(step, miss: Miss { ..theos_swap, pace })
  for last in [Voice.clap, :knees] {
    cues = practice_cues(practice)
    expect cues.all(cue => practice.turn.starts_at < cue.at <= practice.turn.ends_at())
    sounds = cues.filter(cue => cue.voice is not (:tick | :bell))
    expect sounds.map(cue => (cue.voice, cue.at - practice.turn.bar_starts_at()))
      == [(Voice.stamp, 0), (:clap, beat_ms), (last, 2 * beat_ms)]
    practice.finish_turn()
  }

  bells = practice_cues(practice).filter(cue => cue.voice == :bell)
  expect bells[bells.size - 3..].map(cue => practice.turn.bar_starts_at() - cue.at)
    == [3 * beat_ms, 2 * beat_ms, beat_ms]
}
