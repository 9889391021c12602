import test_tabs { BrowserTab, css, wait }
import unicode
import ./fixtures { miss_of }
import ./helpers {
  FakeSpeaker, beat, entry, headline, join, named, open_with_misses, play, slot, wait_for, watch,
}
import ./timing { Timing, to_ms }

with test_tabs, Speaker = FakeSpeaker {}

fn last_heard() -> Text {
  Speaker.play_now.calls.last()?.args.cue.voice.name else "nothing"
}

// Her marks, which show the taps that her turn has collected.
fn marks(tab: BrowserTab) -> List<Int> {
  ["clap", "knees", "stamp"].map(name => tab.count(css(".mark .{name}")))
}

test "each key and each pad makes its own sound, and that's the sound that's collected" {
  set_time_limit(120s)
  tab = join()
  expect tab.texts(css(".pad")) == ["Clap J or F", "Knees K or D", "Stamp L or S"]
  _ = watch(tab)
  wait(beat * 4)
  var expected: List<Int> = [0, 0, 0]
  for index, (sound, pad, right, left) in [
    ("clap", "Clap", "j", "f"), ("knees", "Knees", "k", "d"), ("stamp", "Stamp", "l", "s"),
  ] {
    for control in [right, left, pad] {
      if control == pad { tab.click(pad) } else { tab.press(control) }
      expected[index] += 1
      expect last_heard() == sound and marks(tab) == expected
      wait(100ms)
    }
  }
}

// The test's browser draws a frame just before each step, whatever its rate. This dates every frame
// to the last half second, so that a tap can be more than a slot after it.
data SlowFrames {}

SlowFrames is Timing {
  fn of_event(self, time_stamp: F64) -> Int { to_ms(time_stamp) }
  fn of_frame(self, time_stamp: F64) -> Int { to_ms(time_stamp) / 500 * 500 }
}

test "a tap is timed by its own event, and not by the last frame" with Timing = SlowFrames {} {
  set_time_limit(120s)
  way = each("key", "pointer", "enter")
  tab = join()
  tab.set_frame_rate(2)
  latest = watch(tab)
  wait(beat * 4 + 200ms)
  for sound in latest {
    if sound != "rest" { strike(tab, sound, way) }
    wait(slot)
  }

  // Her turn begins at 8,960 ms, and she counts from the frame at 9,000, which adds 40 ms.
  wait_for(tab, "You caught it!")
  expect tab.texts(css(".delay")) == ["You play about 240 ms late, and that's allowed for."]
}

test "a practice's taps are timed by their own events too" with Timing = SlowFrames {} {
  set_time_limit(120s)
  tab = open_with_misses([miss_of("SK.CK...", "SKSCK...")])
  tab.set_frame_rate(2)
  tab.click(entry(1))

  // She keeps her own time. The child's two turns take 14 beats, and a verdict takes five.
  for (step, verdict) in [
    (480ms, "You caught it!"),
    (slot, "You caught it!"),
    (slot, "You've got it"),
  ] {
    wait(step * 28)
    play(tab, named("SKSCK..."), step: step)
    wait(step * 4)
    expect headline(tab) == verdict
    wait(step * 6)
  }
}

fn strike(tab: BrowserTab, sound: Str, way: Str) {
  (key, pad) = match sound {
    "clap" => ("f", "Clap")
    "knee slap" => ("d", "Knees")
    else => ("s", "Stamp")
  }

  match way {
    "key" => tab.press(key)
    "pointer" => tab.click(pad)
    else => tab.press_in(pad, "enter")
  }
}

test "a right click on a pad makes no sound" {
  tab = join()
  tab.right_click("Clap")
  expect last_heard() == "nothing"
  tab.click("Clap")
  expect last_heard() == "clap"
}

test "P pauses, and P again carries on" {
  tab = join()
  tab.press("p")
  expect headline(tab) == "Paused"
  tab.press("p")
  expect headline(tab) == "Mina starts the pattern"
}

test "the keys work with Shift held, and not with Ctrl or Alt" {
  tab = join()
  for keys in ["ctrl+j", "alt+j", "ctrl+shift+j"] { tab.press(keys) }
  expect last_heard() == "nothing"
  tab.press("shift+j")
  expect last_heard() == "clap"
  tab.press("shift+p")
  expect headline(tab) == "Paused"
}

// What each layout types in the places that a US keyboard gives to these letters.
const places = "asdfghjkl;pcrv"

table Layout | typed: Str       | is_latin: Bool {
  us         | "asdfghjkl;pcrv" | true
  dvorak     | "aoeuidhtnsljpk" | true
  colemak    | "arstdhneio;cpv" | true
  turkish_f  | "uieaütkmlypvıc" | true
  latvian    | "šusildatecğīrk" | true
  russian    | "фывапролджзскм" | false
  greek      | "ασδφγηξκλ΄πψρω" | false
  hebrew     | "שדגכעיחלךףפברה" | false
  hindi      | "\u{94b}\u{947}\u{94d}\u{93f}\u{941}परकतचजम\u{940}न" | false
}

table meaning(letter: Str) -> Action? {
  "j" or "f" => :play(:clap)
  "k" or "d" => :play(:knees)
  "l" or "s" => :play(:stamp)
  "p"        => :pause
  else       => none
}

test "in each layout, a key goes by its Latin letter or else by its place, with Shift or without" {
  (layout, shift, is_capital) = (each(Layout.all), each(false, true), each(false, true))
  var listener = shortcuts.Listener(), at = 0
  for char in layout.typed.chars {
    (typed, place) = ("{char}", places[at..at + 1])
    key = if is_capital { unicode.upper(typed) } else { typed }
    code = if place == ";" { "Semicolon" } else { "Key{place.upper_ascii()}" }
    event = KeyEvent { key, code, shift }
    expect action_for(edit listener, event) == meaning(if layout.is_latin { typed } else { place })
    for held in [
      KeyEvent { ..event, ctrl: true },
      KeyEvent { ..event, alt: true },
      KeyEvent { ..event, meta: true },
    ] {
      expect action_for(edit listener, held) is none
    }

    at += 1
  }
}

test "a key that types no letter does nothing, wherever it is" {
  var listener = shortcuts.Listener()
  for key in ["", "Dead", "Enter", "Unidentified", "1", ";", "№", "€", "٣"] {
    expect action_for(edit listener, KeyEvent { key, code: "KeyJ", shift: each(false, true) })
      is none
  }
}
