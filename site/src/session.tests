import test_tabs { wait }
import ./helpers { FakeSpeaker, headline, join }
import ./timing { to_ms }

with test_tabs, Speaker = FakeSpeaker {}

const opening = "Mina starts the pattern"

// Two seconds after the page loads, its clock jumps ahead by `lost_ms`.
data Stalling { lost_ms: Int }

fn Stalling.time_of(self, time_stamp: F64) -> Int {
  ms = to_ms(time_stamp)
  if ms < 2000 { ms } else { ms + @lost_ms }
}

Stalling is Timing {
  fn of_event(self, time_stamp: F64) -> Int { @time_of(time_stamp) }
  fn of_frame(self, time_stamp: F64) -> Int { @time_of(time_stamp) }
}

// The frames are 50 ms apart, so the gap is that much more than the time that's lost.
test "a gap of over a second between frames pauses the game, until she carries on"
    with Timing = Stalling { lost_ms: 951 } {
  tab = join()
  wait(1500ms)
  expect headline(tab) == opening
  wait(1s)
  expect headline(tab) == "Paused"
  tab.click("Carry on")
  wait(2s)
  expect headline(tab) == opening
}

test "a gap of just a second doesn't pause the game" with Timing = Stalling { lost_ms: 950 } {
  tab = join()
  wait(2500ms)
  expect headline(tab) == opening
}

test "hiding the tab pauses the game at once, each time" {
  tab = join()
  for _ in 0..2 {
    expect headline(tab) == opening
    tab.hide()
    expect headline(tab) == "Paused"
    tab.show()
    tab.click("Carry on")
  }
}

test "moving the focus out of the window pauses the game, and moving it inside doesn't" {
  set_time_limit(120s)
  tab = join()

  // Measuring moves the test to Chromium, where Tab leaves the window after the last control.
  _ = tab.bounding_box("Clap")
  tab.focus("Clap")
  for _ in 0..2 { tab.press("tab") }
  expect tab.is_focused("Stamp") and headline(tab) == opening
  tab.press("tab")
  expect test_tabs.becomes_true(1s, () => headline(tab) == "Paused")
}
