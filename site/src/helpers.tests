// A player for the page tests. She knows only what the page shows her, and counts her own time.
import test_tabs { BrowserTab, becomes_true, css, open_tab, wait }
import ./cues { Cue }
import ./speaker { Speaker }
import ./timing { Timing }

pub data FakeSpeaker {}

pub FakeSpeaker is Speaker {
  fn wake(self) {}
  fn play(self, _cue: Cue) {}
  fn play_now(self, _cue: Cue) {}
}

// The page's clock when the call with this index was made.
fn time_of_call(index: Int) -> Int {
  Timing.of_frame.calls.last_where(call => call.start_index < index)?.result else 0
}

// The cues as a real speaker would play them. One that's handed over after its time sounds late.
pub fn heard() -> List<Cue> {
  Speaker.play.calls.map(call => Cue {
    ..call.args.cue,
    at: max(call.args.cue.at, time_of_call(call.start_index)),
  })
}

// At the usual pace.
pub const slot = 320ms
pub const beat = 640ms

pub const your_repeat = "The handkerchief is behind you!"
pub const your_offer = "Now change one thing"

// `settings` are the labels of the options to choose first.
pub fn join(settings: [Str] = []) -> BrowserTab {
  tab = open_tab("/")
  tab.set_frame_rate(20)
  if not settings.is_empty() {
    for label in ["Settings"] + settings + ["Done"] { tab.click(label) }
  }

  tab.click("Join the circle")
  tab
}

pub fn headline(tab: BrowserTab) -> Text { tab.texts(css(".caption h2")).join("") }

pub fn detail(tab: BrowserTab) -> Text { tab.texts(css(".caption p")).join("") }

pub fn wait_for(tab: BrowserTab, words: Str) {
  expect becomes_true(60s, () => headline(tab) == words)
}

// Each slot's sound, by name.
pub fn read_chalk(tab: BrowserTab) -> List<Text> { tab.texts(css(".board .square .sr-only")) }

// Watches until the handkerchief falls, and returns the last pattern that was chalked.
pub fn watch(tab: BrowserTab) -> List<Text> {
  var seen = List<Text>()
  expect becomes_true(60s, () => {
    if headline(tab) == your_repeat { return true }
    seen = read_chalk(tab)
    false
  })

  seen
}

// Call this as her turn begins. It waits out the count, and plays the bar on the keys, with a
// slot to each `step`.
pub fn play(
  tab: BrowserTab,
  pattern: [Text],
  delay: Duration = 0ms,
  claps_count: Bool = false,
  step: Duration = slot,
) {
  wait(step * 2 + delay)
  for _ in 0..3 {
    if claps_count { tab.press("j") }
    wait(step * 2)
  }

  for sound in pattern {
    match sound {
      "clap" => tab.press("j")
      "knee slap" => tab.press("k")
      "stamp" => tab.press("l")
      else => {}
    }

    wait(step)
  }
}

pub fn with_sound(pattern: [Text], at: Int, sound: Str) -> List<Text> {
  var changed: List<Text> = pattern
  changed[at] = sound
  changed
}
