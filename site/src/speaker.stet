// Plays cues through Web Audio. It's a port, so that a test can listen in.
import ./audio_clock
import ./cues { Cue }
import ./first_taps
import ./output

pub port Speaker {
  // A browser allows sound only after a click or a key press, so call this from one. Of her taps
  // that it hasn't yet let sound, the last quarter of a second's are kept, and the rest are
  // dropped.
  wake()

  // A touch counts as a press only when the finger lifts, and not at all if it's canceled.
  end_touch(was_lifted: Bool)

  // Plays the cue at its time on the page's clock.
  play(cue: Cue)

  // Silences every cue that `play` has been given, whether or not it has begun.
  hush()

  // Plays it as soon as possible.
  play_now(cue: Cue)
}

pub data WebSpeaker {}

pub WebSpeaker is Speaker {
  fn wake(self) {
    output.open()
    first_taps.drop_stale()
    output.ask_to_play()
  }

  fn end_touch(self, was_lifted: Bool) {
    if was_lifted { output.ask_to_play() } else { first_taps.drop_all() }
  }

  fn play(self, cue: Cue) { audio_clock.start_on_time(cue) }

  fn hush(self) {
    audio_clock.drop_waiting()
    output.fade_out()
  }

  fn play_now(self, cue: Cue) {
    if output.start_now(cue) is some(source) { first_taps.hold_if_unheard(source) }
  }
}
