// What the page tests share: a speaker to listen to, and a player who knows only what the page
// shows her, and counts her own time.
import json
import test_tabs { BrowserTab, becomes_true, css, open_blank_tab, open_tab, wait }
import ./cues { Cue }
import ./misses { Miss }
import ./pattern { from_letters }
import ./speaker { Speaker }
import ./timing { Timing }

pub data FakeSpeaker {}

pub FakeSpeaker is Speaker {
  fn wake(self) {}
  fn end_touch(self, _was_lifted: Bool) {}
  fn play(self, _cue: Cue) {}
  fn hush(self) {}
  fn play_now(self, _cue: Cue) {}
}

pub fn latest_frame() -> Int { Timing.of_frame.calls.last()?.result else 0 }

// The page's clock when the call with this index was made. Each frame is its index and its time.
fn time_of_call(frames: [(Int, Int)], index: Int) -> Int {
  frames.last_where(frame => frame.0 < index)?.1 else 0
}

// The cues as a real speaker would play them. One that's handed over after its time sounds late,
// and one that's hushed before its time doesn't sound.
pub fn heard() -> List<Cue> {
  frames = Timing.of_frame.calls.map(call => (call.start_index, call.result else 0))
  hushes = Speaker.hush.calls.map(call => call.start_index)
  Speaker.play.calls.filter_map(call => {
    at = max(call.args.cue.at, time_of_call(frames, call.start_index))
    hush = hushes.first_where(index => index > call.start_index)
    if hush is some(index) and time_of_call(frames, index) < at { return none }
    Cue { ..call.args.cue, at }
  })
}

// Every cue that the speaker has been handed, whether or not it was heard.
pub fn scheduled() -> List<Cue> { Speaker.play.calls.map(call => call.args.cue) }

// The claps, knee slaps and stamps.
pub fn body_sounds(cues: [Cue]) -> List<Cue> {
  cues.filter(cue => cue.voice is not (:tick | :bell))
}

// At the usual pace.
pub const slot = 320ms
pub const beat = 640ms

pub const your_repeat = "The handkerchief is behind you!"
pub const your_offer = "Now change one thing"

// `settings` are the labels of the options to choose first.
pub fn join(settings: [Str] = []) -> BrowserTab {
  tab = open_tab("/")
  tab.set_frame_rate(20)
  if not settings.is_empty() {
    for label in ["Settings"] + settings + ["Done"] { tab.click(label) }
  }

  tab.click("Join the circle")
  tab
}

pub fn headline(tab: BrowserTab) -> Text { tab.texts(css(".caption h2")).join("") }

pub fn detail(tab: BrowserTab) -> Text { tab.texts(css(".caption p")).join("") }

pub fn wait_for(tab: BrowserTab, words: Str) {
  expect becomes_true(60s, () => headline(tab) == words)
}

// Each slot's sound, by name.
pub fn read_chalk(tab: BrowserTab) -> List<Text> { tab.texts(css(".board .square .sr-only")) }

// Watches until the handkerchief falls, and returns the last pattern that was chalked.
pub fn watch(tab: BrowserTab) -> List<Text> {
  var seen = List<Text>()
  expect becomes_true(60s, () => {
    if headline(tab) == your_repeat { return true }
    seen = read_chalk(tab)
    false
  })

  seen
}

// Call this as her turn begins. It waits out the count, and plays the bar on the keys, with a
// slot to each `step`.
pub fn play(
  tab: BrowserTab,
  pattern: [Text],
  delay: Duration = 0ms,
  claps_count: Bool = false,
  step: Duration = slot,
) {
  wait(step * 2 + delay)
  for _ in 0..3 {
    if claps_count { tab.press("j") }
    wait(step * 2)
  }

  for sound in pattern {
    match sound {
      "clap" => tab.press("j")
      "knee slap" => tab.press("k")
      "stamp" => tab.press("l")
      else => {}
    }

    wait(step)
  }
}

// Call this as her turn begins. Her bar begins three beats after the bell for the count's "3".
pub fn start_of_her_bar(tab: BrowserTab, step: Duration = slot) -> Int {
  tab.set_frame_rate(100)
  wait(500ms)
  bell =
    scheduled().last_where(cue => cue.voice == :bell and cue.pitch == 12.0) else panic("no count")
  bell.at + 6 * step.ms()
}

pub fn wait_until(time: Int) { wait(Duration.from_ms(time - latest_frame())) }

// Each press is a key, and its time from `start`.
pub fn press_at(tab: BrowserTab, start: Int, presses: [(Str, Int)]) {
  for (key, at) in presses {
    wait_until(start + at)
    tab.press(key)
  }
}

// The caption changes to `words` in the frame at `time`, and no sooner.
pub fn expect_caption_at(tab: BrowserTab, time: Int, words: Str) {
  wait_until(time - 10)
  expect headline(tab) != words
  wait(10ms)
  expect headline(tab) == words and latest_frame() == time
}

pub fn with_sound(pattern: [Text], at: Int, sound: Str) -> List<Text> {
  var changed: List<Text> = pattern
  changed[at] = sound
  changed
}

// This is one change, whatever the pattern.
pub fn with_first_changed(pattern: [Text]) -> List<Text> {
  with_sound(pattern, 0, if pattern[0] == "clap" { "stamp" } else { "clap" })
}

pub const theos_deed = "Theo swapped the clap on beat 3 for a knee slap"

// Starts over until a game begins with `theos_swap`, and returns as her repeat begins. A test can't
// choose a page's random numbers, but they're the same on every run.
pub fn join_theos_swap() -> BrowserTab {
  tab = join()
  tab.set_frame_rate(2)
  while read_chalk(tab) != named("S.C.C...") or watch(tab) != named("S.C.K...") {
    for label in ["Pause", "Start over"] { tab.click(label) }
  }

  tab.set_frame_rate(10)
  tab
}

// A pattern as `play` takes it, and as the chalk is read.
pub fn named(letters: Str) -> List<Text> {
  from_letters(letters).map(it => Text(it?.noun else "rest"))
}

pub fn to_practice(tab: BrowserTab) -> List<Text> { tab.texts(css(".to-practice .deed")) }

pub fn saved_list(misses: [Miss]) -> Text { "\{\"entries\":{json.encode(misses)}}" }

// Opens the page when each of these keys has its text in the browser's storage.
pub fn open_with(stored: [(Str, Str)]) -> BrowserTab {
  tab = open_blank_tab()
  for (key, text) in stored { tab.store(:local, key, text) }
  tab.visit("/")
  tab
}

// As her delay is saved once it has been measured as 0.
pub const no_delay = `{"in_use":0,"last_measure":0}`

pub fn open_with_misses(misses: [Miss]) -> BrowserTab {
  tab = open_with([("misses", saved_list(misses)), ("delay", no_delay)])
  tab.set_frame_rate(10)
  tab
}

pub const version_before = "Theo plays the version before"
pub const your_try = "Now you play it"

// The button of an entry in "To practice", counting from 1.
pub fn entry(number: Int) -> Text { css(".to-practice li:nth-child({number}) button") }

pub fn step_shown(tab: BrowserTab) -> Text { tab.texts(css(".practice-bar b")).join("") }

// Plays her next bar in a practice of an entry from Skip, and returns the verdict's headline.
pub fn have_a_try(tab: BrowserTab, letters: Str, delay: Duration = 0ms) -> Text {
  wait_for(tab, your_try)
  play(
    tab,
    named(letters),
    delay: delay,
    step: if step_shown(tab) == "Step 1 of 3" { 480ms } else { slot },
  )
  expect becomes_true(10s, () => headline(tab) != your_try)
  headline(tab)
}
