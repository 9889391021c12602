import test_tabs { wait }
import ./helpers { FakeSpeaker, beat, join, wait_for, watch }

with test_tabs

fn scheduled() -> List<Cue> { Speaker.play.calls.map(call => call.args.cue) }

test "the child is heard to play just what's chalked, in time" with Speaker = FakeSpeaker {} {
  tab = join()
  latest = watch(tab)

  // The opening takes 8 beats, and then Theo has a lead-in of 2.
  first_beat = scheduled()[0].at
  bar_start = first_beat + 9 * 640
  var heard = List.filled(8, Text("rest"))
  for cue in scheduled().filter(cue => cue.at >= bar_start and cue.voice is not (:tick | :bell)) {
    expect (cue.at - bar_start) % 320 == 0
    heard[(cue.at - bar_start) / 320] = if cue.voice == :knees {
      "knee slap"
    } else {
      cue.voice.name
    }
  }

  expect heard == latest
}

test "the pulse has one tick on every beat, from turn to turn" with Speaker = FakeSpeaker {} {
  set_time_limit(120s)
  tab = join()
  helpers.play(tab, watch(tab), delay: 1500ms)
  wait_for(tab, helpers.your_offer)
  ticks = scheduled().filter(cue => cue.voice == :tick).map(cue => cue.at)
  expect ticks.size == 30
  for index in 1..ticks.size { expect ticks[index] - ticks[index - 1] == 640 }
}

test "her own sounds are heard at once, and nothing else is while the game is paused"
    with Speaker = FakeSpeaker {} {
  tab = join()
  wait(beat * 5)
  tab.click("Pause")
  before = scheduled().size
  tab.press("l")
  wait(10s)
  expect scheduled().size == before
  expect Speaker.play_now.calls.map(call => call.args.cue.voice) == [Voice.stamp]
}

// This has no fake, so it runs in Chromium, where a call that Web Audio refused would panic.
test "the real speaker plays a turn, and each of her sounds" {
  set_time_limit(120s)
  tab = join()
  for key in ["j", "k", "l"] { tab.press(key) }
  wait_for(tab, "Theo changes one thing")
}
