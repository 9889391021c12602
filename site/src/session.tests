import test_tabs { BrowserTab, becomes_true, css, open_tab, wait }
import ./cues { Cue }
import ./fixtures { miss_of, theos_swap }
import ./helpers {
  FakeSpeaker, body_sounds, detail, entry, expect_caption_at, have_a_try, headline, heard, join,
  join_theos_swap, latest_frame, named, no_delay, open_with_misses, play, press_at, saved_list,
  scheduled, start_of_her_bar, step_shown, theos_deed, to_practice, version_before, wait_for,
  wait_until, watch, with_first_changed, your_offer, your_repeat, your_try,
}
import ./speaker { Speaker }
import ./timing { PageTiming, to_ms }

with test_tabs, Speaker = FakeSpeaker {}

const opening = "Mina starts the pattern"

// At `at_ms` after the page loads, its clock jumps ahead by `lost_ms`.
data Stalling { lost_ms: Int, at_ms: Int = 2000 }

fn Stalling.time_of(self, time_stamp: F64) -> Int {
  ms = to_ms(time_stamp)
  if ms < @at_ms { ms } else { ms + @lost_ms }
}

Stalling is Timing {
  fn of_event(self, time_stamp: F64) -> Int { @time_of(time_stamp) }
  fn of_frame(self, time_stamp: F64) -> Int { @time_of(time_stamp) }
}

// The frames are 50 ms apart, so the gap is that much more than the time that's lost.
test "a gap of over a second between frames pauses the game, until she carries on"
    with Timing = Stalling { lost_ms: 951 } {
  tab = join()
  wait(1500ms)
  expect headline(tab) == opening
  wait(1s)
  expect headline(tab) == "Paused"
  tab.click("Carry on")
  wait(2s)
  expect headline(tab) == opening
}

test "a gap of just a second doesn't pause the game" with Timing = Stalling { lost_ms: 950 } {
  tab = join()
  wait(2500ms)
  expect headline(tab) == opening
}

fn times_of_sounds(cues: [Cue]) -> List<Int> { body_sounds(cues).map(cue => cue.at) }

test "a stall that's too short to pause the game doesn't bunch a child's sounds together"
    with Timing = Stalling { lost_ms: 900, at_ms: 2400 } {
  tab = join()
  wait_for(tab, "Theo changes one thing")
  expect times_of_sounds(heard()) == [2560, 3200, 3840]
}

// On this clock the frames are `gaps` apart, over and over, and an event comes just after one.
data Jerky { gaps: List<Int>, frames: Int = 0, now: Int = 0 }

Jerky is Timing {
  fn of_event(self, _time_stamp: F64) -> Int { @now }

  fn of_frame(edit self, _time_stamp: F64) -> Int {
    @now += @gaps[@frames % @gaps.size]
    @frames += 1
    @now
  }
}

// A gap of up to a second doesn't pause the game. This plays an opening, a change, a recap and a
// playback at Sprint, whose lead-ins are the shortest.
test "however jerky the frames are, each child's sound is heard on its slot"
    with Timing = Jerky { gaps: [each(1000, 990, 640, 176), each(1000, 370, 100)] } {
  set_time_limit(120s)
  tab = join(settings: ["Sprint", "6 beats"])
  wait_for(tab, "That bar was yours")
  tab.click("Carry on")
  wait_for(tab, your_repeat)
  expect becomes_true(10s, () => tab.count(css(".slot.current")) == 1)
  tab.press("j")
  expect becomes_true(10s, () => headline(tab) != your_repeat)
  tab.click("Pause")
  tab.click(css(".trail li:last-child button"))
  wait_for(tab, "Paused")

  due = times_of_sounds(scheduled())
  expect due.size >= 4 * 3
  expect times_of_sounds(heard()) == due
}

// Each frame is stamped well before the events that it follows.
data StaleFrames {}

StaleFrames is Timing {
  fn of_event(self, time_stamp: F64) -> Int { to_ms(time_stamp) }
  fn of_frame(self, time_stamp: F64) -> Int { to_ms(time_stamp) - 600 }
}

test "a frame that's stamped before her click doesn't make a playback's sound come twice"
    with Timing = StaleFrames {} {
  set_time_limit(120s)
  tab = join()
  play(tab, watch(tab))
  wait_for(tab, "You caught it!")
  tab.click("Pause")
  before = times_of_sounds(heard()).size
  tab.click(css(".trail li:last-child button"))
  wait_for(tab, "Paused")
  expect times_of_sounds(heard()).size == before + 3
}

test "hiding the tab pauses the game at once, each time" {
  tab = join()
  for _ in 0..2 {
    expect headline(tab) == opening
    tab.hide()
    expect headline(tab) == "Paused"
    tab.show()
    tab.click("Carry on")
  }
}

test "moving the focus out of the window pauses the game, and moving it inside doesn't" {
  set_time_limit(120s)
  tab = join()

  // Measuring moves the test to Chromium, where Tab leaves the window after the last control.
  _ = tab.bounding_box("Clap")
  tab.focus("Clap")
  for _ in 0..2 { tab.press("tab") }
  expect tab.is_focused("Stamp") and headline(tab) == opening
  tab.press("tab")
  expect becomes_true(1s, () => headline(tab) == "Paused")
}

test "a practice pauses for all that pauses a game, and then starts its try over"
    with Timing = Stalling { lost_ms: 1000, at_ms: 9000 } {
  set_time_limit(120s)
  tab = open_with_misses([theos_swap])
  tab.click(entry(1))
  wait_for(tab, "Theo plays the version after")
  match each("key", "button", "hidden", "settings", "question", "stall") {
    "key" => tab.press("p")
    "button" => tab.click("Pause")
    "hidden" => tab.hide()
    "settings" => for label in ["Settings", "Done"] { tab.click(label) }
    "question" => for label in ["Start afresh", "Cancel"] { tab.click(label) }
    else => wait(2s)
  }

  expect headline(tab) == "Paused"
  tab.show()
  tab.click("Carry on")
  expect headline(tab) == version_before
}

test "a practice that she stops is heard no further" with Timing = PageTiming {} {
  tab = open_with_misses([theos_swap])
  tab.click(entry(1))
  wait(4s)
  tab.click("Stop practicing")
  wait(4s)
  expect times_of_sounds(heard()) == [3840] and heard().all(cue => cue.at <= latest_frame())
}

test "starting afresh, in this tab or another, ends a practice and empties the list" {
  tab = open_with_misses([theos_swap])
  tab.click(entry(1))
  expect tab.is_visible("Stop practicing")
  forgetful = if each(true, false) { tab } else { open_tab("/") }
  for label in ["Start afresh", "Forget"] { forgetful.click(label) }
  expect tab.is_visible("Join the circle") and not tab.is_visible("Stop practicing")
  expect to_practice(tab).is_empty()
}

// The random numbers are the same in both runs, so both have to tell the same story.
test "a game that's paused in her third repeat goes on just the same, practice or no practice"
    with Timing = PageTiming {} {
  set_time_limit(240s)
  tab = open_with_misses([miss_of("S.C.C.", "S.C.K.", pace: :stroll)])
  tab.set_frame_rate(4)
  tab.click("Join the circle")
  for round in 1..=4 {
    latest = watch(tab)
    if round == 3 {
      play(tab, ["stamp"])
      tab.press("p")
      if each(false, true) { practice_at_stroll(tab) }
      resumed_at = latest_frame()
      tab.click("Carry on")
      expect headline(tab).ends_with("plays it again") and watch(tab) == latest
      times = times_of_sounds(heard()).filter(at => at > resumed_at)
      slots = List.filled_by(8, slot => slot).filter(slot => latest[slot] != "rest")
      expect times.map(at => at - times[0]) == slots.map(slot => (slot - slots[0]) * 320)
    }

    play(tab, latest)
    wait_for(tab, your_offer)
    play(tab, with_first_changed(latest))
  }

  expect tab.is_visible("4 caught")
  expect tab.texts(css(".trail .deed")).reversed() == [
    "Mina started it",
    "Theo swapped the clap on beat 3 for a stamp",
    "You swapped the stamp on beat 1 for a clap",
    "Ada shifted the stamp from beat 2 to the & after 1",
    "Kofi shifted the stamp from beat 3 to the & after 2",
    "You swapped the clap on beat 1 for a stamp",
    "Yuki added a knee slap on the & after 4",
    "You swapped the stamp on beat 1 for a clap",
    "Mina added a stamp on the & after 3",
    "Theo swapped the knee slap on the & after 4 for a stamp",
    "Ada removed the stamp on the & after 2",
    "You swapped the clap on beat 1 for a stamp",
  ]
}

// She has a miss and a catch, with a pause before each, and stops.
fn practice_at_stroll(tab: BrowserTab) {
  keys = ["memory", "delay", "settings", "misses"]
  (panels, saved) = (tab.texts(css("aside")), keys.map(key => tab.stored(:local, key)))
  tab.click(entry(1))
  for (letters, verdict) in [("S.C.C.", "That one got past you"), ("S.C.K.", "You caught it!")] {
    tab.press("p")
    expect headline(tab) == "Paused"
    tab.press("p")
    expect headline(tab) == version_before
    wait_for(tab, your_try)
    play(tab, named(letters), delay: 200ms, step: 600ms)
    wait_for(tab, verdict)
  }

  tab.click("Stop practicing")
  expect tab.texts(css("aside")) == panels and keys.map(key => tab.stored(:local, key)) == saved
}

test "in a full list, a new miss drops the oldest, and one that's there already moves to the top" {
  set_time_limit(120s)
  is_there = each(true, false)
  afters = [
    "K.C.C...",
    "C.C.C...",
    "SSC.C...",
    "S.K.C...",
    if is_there { "S.C.K..." } else { "S.S.C..." },
    "S.CSC...",
    "S.C.CS..",
    "S.C.C.S.",
  ]

  tab = join_theos_swap()
  full = afters.map(after => miss_of("S.C.C...", after, child: :ada, pace: :sprint))
  tab.store(:local, "misses", saved_list(full))
  var others = to_practice(tab)
  _ = others.remove(if is_there { 4 } else { 7 })
  play(tab, named("S.C.C..."))
  wait_for(tab, "That one got past you")
  expect to_practice(tab) == [Text(theos_deed)] + others

  // It has this game's pace, and not Sprint.
  tab.click("Pause")
  tab.click(entry(1))
  expect have_a_try(tab, "S.C.K...") == "You caught it!"
}

test "a practice allows for her saved delay, even one that's measured in another tab meanwhile" {
  set_time_limit(120s)
  tab = open_with_misses([theos_swap])
  is_meanwhile = each(true, false)
  if is_meanwhile { tab.click(entry(1)) }
  tab.store(:local, "delay", `{"in_use":5000}`)
  if not is_meanwhile { tab.click(entry(1)) }

  // Without that delay, her turn would have ended before she began.
  expect have_a_try(tab, "S.C.K...", delay: 5s) == "You caught it!"
}

// Her repeat of Theo's swap, with her delay measured as 0. It gives the time when her bar begins.
fn at_her_repeat() -> (BrowserTab, Int) {
  tab = join_theos_swap()
  tab.store(:local, "delay", no_delay)
  (tab, start_of_her_bar(tab))
}

fn clap_count(tab: BrowserTab, start: Int) {
  press_at(tab, start, [("j", -1920), ("j", -1280), ("j", -640)])
}

test "a catch comes on the beat after her bar, with its marks, and her offer five beats later"
    with Timing = PageTiming {} {
  set_time_limit(120s)
  (tab, start) = at_her_repeat()
  if each(false, true) { clap_count(tab, start) }
  press_at(tab, start, [("l", 30), ("j", 610), ("k", 1320)])
  wait_until(start + 2400)
  expect headline(tab) == your_repeat and tab.count(css(".slot.changed")) == 0
  expect_caption_at(tab, start + 2560, "You caught it!")
  expect tab.count(css(".mark")) == 3 and tab.count(css(".slot.changed")) == 1
  expect_caption_at(tab, start + 5760, your_offer)
}

test "a miss or a slip comes on the beat after her bar too" with Timing = PageTiming {} {
  set_time_limit(120s)
  (key, verdict, listed) = each(
    ("j", "That one got past you", 1),
    ("k", "The change was right, but something else slipped", 0),
  )
  (tab, start) = at_her_repeat()
  press_at(tab, start, [("l", 0), (key, 640), (key, 1280)])
  expect_caption_at(tab, start + 2560, verdict)
  expect to_practice(tab) == List.filled(listed, Text(theos_deed))
    and tab.count(css(".mark.wrong")) == 1
}

test "if she lands on the next 1, she hears it, and her repeat is still caught"
    with Timing = PageTiming {} {
  set_time_limit(120s)
  (tab, start) = at_her_repeat()
  press_at(tab, start, [("l", 0), ("j", 640), ("k", 1280), ("l", each(2540, 2600))])
  wait_until(start + 2600)
  expect Speaker.play_now.calls.map(call => call.args.cue.voice.name)
    == ["stamp", "clap", "knees", "stamp"]
  expect headline(tab) == "You caught it!" and tab.count(css(".mark")) == 3
}

test "an offer is answered on the beat after her bar, and a sound in its last slot is heard"
    with Timing = PageTiming {} {
  set_time_limit(120s)
  (tab, repeat_start) = at_her_repeat()
  press_at(tab, repeat_start, [("l", 0), ("j", 640), ("k", 1280)])
  wait_for(tab, your_offer)
  start = start_of_her_bar(tab)
  press_at(tab, start, [("l", 0), ("j", 640), ("k", 1280)])
  if each(true, false) {
    press_at(tab, start, [("j", 2270)])
    expect_caption_at(tab, start + 2560, "The circle takes your change")
    expect detail(tab) == "You added a clap on the & after 4."
  } else {
    expect_caption_at(tab, start + 2560, "That was the same pattern")
  }
}

test "at each step of a practice, the verdict comes on the beat after her bar"
    with Timing = PageTiming {} {
  set_time_limit(120s)
  tab = open_with_misses([theos_swap])
  tab.click(entry(1))
  for (number, step, ends_at, verdict) in [
    (1, 480ms, 3840, "You caught it!"),
    (2, 320ms, 2560, "You caught it!"),
    (3, 320ms, 2560, "You've got it"),
  ] {
    tab.set_frame_rate(10)
    wait_for(tab, your_try)
    expect step_shown(tab) == "Step {number} of 3"
    start = start_of_her_bar(tab, step: step)
    press_at(tab, start, [("l", 0), ("j", 2 * step.ms()), ("k", 4 * step.ms())])
    expect_caption_at(tab, start + ends_at, verdict)
  }
}

test "if she plays nothing, or only the count, the circle waits a beat after the bar"
    with Timing = PageTiming {} {
  set_time_limit(120s)
  (tab, start) = at_her_repeat()
  if each(false, true) { clap_count(tab, start) }
  expect_caption_at(tab, start + 3200, "That bar was yours")
  expect tab.texts(css(".tally li")) == List.filled(6, Text("to come"))
  expect tab.stored(:local, "memory") is none and to_practice(tab).is_empty()
}
