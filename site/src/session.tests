import test_tabs { wait }
import ./helpers { FakeSpeaker, headline, heard, join, wait_for }
import ./timing { to_ms }

with test_tabs, Speaker = FakeSpeaker {}

const opening = "Mina starts the pattern"

// At `at_ms` after the page loads, its clock jumps ahead by `lost_ms`.
data Stalling { lost_ms: Int, at_ms: Int = 2000 }

fn Stalling.time_of(self, time_stamp: F64) -> Int {
  ms = to_ms(time_stamp)
  if ms < @at_ms { ms } else { ms + @lost_ms }
}

Stalling is Timing {
  fn of_event(self, time_stamp: F64) -> Int { @time_of(time_stamp) }
  fn of_frame(self, time_stamp: F64) -> Int { @time_of(time_stamp) }
}

// The frames are 50 ms apart, so the gap is that much more than the time that's lost.
test "a gap of over a second between frames pauses the game, until she carries on"
    with Timing = Stalling { lost_ms: 951 } {
  tab = join()
  wait(1500ms)
  expect headline(tab) == opening
  wait(1s)
  expect headline(tab) == "Paused"
  tab.click("Carry on")
  wait(2s)
  expect headline(tab) == opening
}

test "a gap of just a second doesn't pause the game" with Timing = Stalling { lost_ms: 950 } {
  tab = join()
  wait(2500ms)
  expect headline(tab) == opening
}

test "a stall that's too short to pause the game doesn't bunch a child's sounds together"
    with Timing = Stalling { lost_ms: 900, at_ms: 2400 } {
  tab = join()
  wait_for(tab, "Theo changes one thing")
  sounds = heard().filter(cue => cue.voice is not (:tick | :bell))
  expect sounds.map(cue => cue.at) == [2560, 3200, 3840]
}

test "hiding the tab pauses the game at once, each time" {
  tab = join()
  for _ in 0..2 {
    expect headline(tab) == opening
    tab.hide()
    expect headline(tab) == "Paused"
    tab.show()
    tab.click("Carry on")
  }
}

test "moving the focus out of the window pauses the game, and moving it inside doesn't" {
  set_time_limit(120s)
  tab = join()

  // Measuring moves the test to Chromium, where Tab leaves the window after the last control.
  _ = tab.bounding_box("Clap")
  tab.focus("Clap")
  for _ in 0..2 { tab.press("tab") }
  expect tab.is_focused("Stamp") and headline(tab) == opening
  tab.press("tab")
  expect test_tabs.becomes_true(1s, () => headline(tab) == "Paused")
}
