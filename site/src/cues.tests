import ./memory { Memory }
import ./scene { spot }
import ./settings { Bar, Pace, Settings }

// The session only schedules a cue that's after its turn's start, and no later than its end.
test "every cue falls inside its turn, and can be heard, a child's from her side of the ring" (
  seed: u8,
) {
  var game = Game(Settings { pace: each(Pace.all), bar: each(Bar.all) }, seed, 0)
  while game.status == :playing {
    for slot, content in game.chain.latest() {
      game.tap(content else continue, game.turn.bar_starts_at() + slot * game.turn.pace.slot_ms)
    }

    for cue in cues_for(game) {
      expect game.turn.starts_at < cue.at <= game.turn.ends_at()
      expect cue.volume >= if cue.voice is :tick | :bell { 0.1 } else { 0.5 }
      if cue.voice is :tick | :bell { continue }
      x = spot(game.child).x
      expect (cue.pan < 0.0) == (x < 480.0) and (cue.pan > 0.0) == (x > 480.0)
    }

    _ = game.finish_turn(Memory {})
  }
}
