import test_tabs { BrowserTab, becomes_true, css, wait }
import ./fixtures { miss_of, theos_swap }
import ./helpers {
  FakeSpeaker, beat, body_sounds, entry, expect_caption_at, have_a_try, headline, heard, join,
  join_theos_swap, latest_frame, open_with_misses, play, press_at, read_chalk, scheduled,
  start_of_her_bar, wait_for, watch, with_first_changed, your_offer, your_repeat, your_try,
}
import ./synth { Voice }
import ./timing { PageTiming, Timing }

with test_tabs

fn heard_so_far() -> List<Cue> {
  now = latest_frame()
  heard().filter(cue => cue.at <= now)
}

// Names each slot's sound, as the chalk is read. Each has to be squarely on a slot of its own.
fn name_slots(cues: [Cue], bar_start: Int, slots: Int, slot_ms: Int) -> List<Text> {
  var played = List.filled(slots, Text("rest"))
  for cue in body_sounds(cues) {
    slot = (cue.at - bar_start) / slot_ms
    expect cue.at == bar_start + slot * slot_ms and played[slot] == "rest"
    played[slot] = if cue.voice == :knees { "knee slap" } else { cue.voice.name }
  }

  played
}

test "the child is heard to play just what's chalked, in time" with Speaker = FakeSpeaker {} {
  tab = join()
  latest = watch(tab)

  // The opening takes 8 beats, and then Theo has a lead-in of 2.
  bar_start = scheduled()[0].at + 9 * 640
  expect name_slots(scheduled().filter(cue => cue.at >= bar_start), bar_start, 8, 320) == latest
}

// Waits out the turn that has just begun, and names what was heard in each slot of its last bar.
// The pulse marks the bar, since a turn's last tick is at its end.
fn listen(tab: BrowserTab, slots: Int, slot_ms: Int) -> List<Text> {
  (caption, began) = (headline(tab), latest_frame())
  expect becomes_true(20s, () => headline(tab) != caption)
  cues = heard_so_far().filter(cue => cue.at > began)
  ticks = cues.filter(cue => cue.voice == :tick).map(cue => cue.at)
  for index in 1..ticks.size { expect ticks[index] - ticks[index - 1] == 2 * slot_ms }

  name_slots(cues, ticks[ticks.size - 1] - slots * slot_ms, slots, slot_ms)
}

// The turn has to be a child's. What she played is on the chalk once she has finished.
fn expect_to_hear(tab: BrowserTab, words: Str, slots: Int, slot_ms: Int) {
  expect headline(tab).ends_with(words)
  played = listen(tab, slots, slot_ms)
  expect played == read_chalk(tab)
}

test "at each pace, an opening, a change, a recap, a reminder and a replay are heard as chalked"
    with Speaker = FakeSpeaker {}, Timing = PageTiming {} {
  set_time_limit(120s)
  (pace, slot_ms, length, slots) =
    each(("Stroll", 400, "3 beats", 6), ("Skip", 320, "4 beats", 8), ("Sprint", 250, "6 beats", 12))
  tab = join(settings: [pace, length, "Always"])
  tab.set_frame_rate(5)
  expect_to_hear(tab, "starts the pattern", slots, slot_ms)
  opening = read_chalk(tab)
  expect_to_hear(tab, "changes one thing", slots, slot_ms)
  latest = read_chalk(tab)

  tab.click("Pause")
  tab.click("Carry on")
  expect_to_hear(tab, "plays it again", slots, slot_ms)
  play(tab, opening, step: Duration.from_ms(slot_ms))
  wait_for(tab, "Theo plays it again")
  expect_to_hear(tab, "plays it again", slots, slot_ms)

  tab.click("Pause")
  tab.click(css(".trail li:first-child button"))
  expect listen(tab, slots, slot_ms) == latest
}

test "a child who finds the handkerchief is heard to repeat the pattern"
    with Speaker = FakeSpeaker {}, Timing = PageTiming {} {
  set_time_limit(120s)
  tab = join(settings: ["Sprint", "3 beats", "Always"])
  tab.set_frame_rate(4)
  while not headline(tab).ends_with("has the handkerchief") {
    caption = headline(tab)
    chalked = read_chalk(tab)
    if caption == your_repeat { play(tab, chalked, step: 250ms) }
    if caption == your_offer { play(tab, with_first_changed(chalked), step: 250ms) }
    expect becomes_true(20s, () => headline(tab) != caption)
  }

  expect_to_hear(tab, "has the handkerchief", 6, 250)
}

test "the pulse has one tick on every beat, from turn to turn"
    with Speaker = FakeSpeaker {}, Timing = PageTiming {} {
  set_time_limit(120s)
  tab = join()
  play(tab, watch(tab), delay: 1500ms)
  wait_for(tab, your_offer)
  ticks = heard_so_far().filter(cue => cue.voice == :tick).map(cue => cue.at)
  expect ticks.size == 30
  for index in 1..ticks.size { expect ticks[index] - ticks[index - 1] == 640 }
}

// The slots from `start` on in which this voice has been heard.
fn slots_heard(voice: Voice, start: Int, slot_ms: Int) -> List<Int> {
  heard_so_far()
    .filter(cue => cue.voice == voice and cue.at >= start)
    .map(cue => (cue.at - start) / slot_ms)
}

// Until her first tap, the page takes it that her turn will run a beat past the bar.
test "in a practice, no bell or tick is lost or doubled if her first sound is near the end"
    with Speaker = FakeSpeaker {}, Timing = PageTiming {} {
  set_time_limit(120s)
  tab = open_with_misses([miss_of("......C.", ".......C")])
  tab.click(entry(1))
  wait_for(tab, your_try)
  start = start_of_her_bar(tab, step: 480ms)
  press_at(tab, start, [("j", 3360)])
  expect_caption_at(tab, start + 3840, "You caught it!")
  wait(2s)
  expect slots_heard(:bell, start, 480) == [9, 10, 11, 12]
  expect slots_heard(:tick, start, 480) == [0, 2, 4, 6, 8, 10, 12]
}

test "in a game, no bell or tick is lost or doubled if her first sound is near the end"
    with Speaker = FakeSpeaker {}, Timing = PageTiming {} {
  set_time_limit(120s)
  tab = join_theos_swap()
  start = start_of_her_bar(tab)
  press_at(tab, start, [("k", 2240), ("l", 2250), ("j", 2260)])
  expect_caption_at(tab, start + 2560, "That one got past you")
  wait(1300ms)
  expect slots_heard(:bell, start, 320) == [9, 10]
  expect slots_heard(:tick, start, 320) == [0, 2, 4, 6, 8, 10, 12]
}

test "choosing Next one at once takes back the bells for her last catch"
    with Speaker = FakeSpeaker {}, Timing = PageTiming {} {
  set_time_limit(120s)
  tab = open_with_misses([theos_swap, miss_of("K.K.C...", "K.S.C...")])
  tab.click(entry(1))
  for _ in 0..3 { _ = have_a_try(tab, "S.C.K...") }
  expect headline(tab) == "You've got it"
  caught_at = latest_frame()
  expect heard().count(cue => cue.voice == :bell and cue.at > caught_at) == 4

  tab.click("Next one")
  clicked_at = Timing.of_event.calls.last()?.result else panic("the click wasn't timed")
  wait(1500ms)
  bells = heard_so_far().filter(cue => cue.voice == :bell and cue.at > caught_at)
  expect bells.map(cue => cue.at - clicked_at) == [960]
}

test "her own sounds are heard at once, and nothing else is while the game is paused"
    with Speaker = FakeSpeaker {}, Timing = PageTiming {} {
  tab = join()
  wait(beat * 5)
  tab.click("Pause")
  before = scheduled().size
  tab.press("l")
  wait(10s)
  expect scheduled().size == before and heard() == heard_so_far()
  expect Speaker.play_now.calls.map(call => call.args.cue.voice) == [Voice.stamp]
}

// This has no fake, so it runs in Chromium, where a call that Web Audio refused would panic.
test "the real speaker plays a turn, and each of her sounds" {
  set_time_limit(120s)
  tab = join()
  for key in ["j", "k", "l"] { tab.press(key) }
  wait_for(tab, "Theo changes one thing")
}

// This has no fake either, since a page that's being reloaded can't call one to hush it.
test "nothing that she does at random breaks the page" {
  set_time_limit(120s)
  join().run_random_steps(40)
}
