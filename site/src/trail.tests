import test_tabs { BrowserTab, becomes_true, css, wait }
import ./fixtures { theos_swap }
import ./helpers {
  FakeSpeaker, detail, entry, have_a_try, headline, heard, join, join_theos_swap, latest_frame,
  named, open_with, open_with_misses, play, read_chalk, scheduled, slot, step_shown, theos_deed,
  to_practice, version_before, wait_for, watch, with_first_changed, with_sound, your_offer,
  your_repeat,
}
import ./speaker { Speaker }
import ./timing { PageTiming, Timing }

with test_tabs, Speaker = FakeSpeaker {}

// Oldest first, each without its full stop.
fn deeds(tab: BrowserTab) -> List<Text> { tab.texts(css(".trail .deed")).reversed() }

test "the list keeps a change secret until she has tried to catch it" {
  set_time_limit(120s)
  tab = join()
  latest = watch(tab)
  expect deeds(tab).is_empty()
  play(tab, latest)
  wait_for(tab, "You caught it!")
  expect deeds(tab).map(deed => "{deed}.") == ["Mina started it.", detail(tab)]

  wait_for(tab, your_offer)
  play(tab, with_sound(latest, 0, "clap"))
  wait_for(tab, "Ada changes one thing")
  expect deeds(tab).size == 3 and deeds(tab)[2].ends_with("on beat 1 for a clap")
  expect tab.count(css(".yours .strip > :first-child.changed .clap")) == 1
}

test "during a pause a version can be heard again, and Stop cuts that short" {
  set_time_limit(120s)
  tab = join()
  opening = read_chalk(tab)
  play(tab, watch(tab))
  wait_for(tab, "You caught it!")
  oldest = css(".trail li:last-child button")
  expect tab.is_disabled(oldest)

  tab.click("Pause")
  before = scheduled().size
  tab.click(oldest)
  expect detail(tab) == "Mina started it." and read_chalk(tab) == opening
  wait_for(tab, "Paused")
  expect scheduled()[before..].count(cue => cue.voice != :tick) == 3

  tab.click(oldest)
  wait(slot)
  tab.click("Stop")
  tab.click("Carry on")
  expect headline(tab) == "You caught it!"
}

test "during a playback, P stops it, and a second P carries on" {
  set_time_limit(120s)
  tab = join()
  play(tab, watch(tab))
  wait_for(tab, "You caught it!")
  tab.click("Pause")
  tab.click(css(".trail li:last-child button"))
  wait(slot)
  expect headline(tab) == "Listening back"
  tab.press("p")
  expect headline(tab) == "Paused"
  tab.press("p")
  expect headline(tab) == "You caught it!"
}

test "a playback that's stopped, or replaced by another, is heard no further"
    with Timing = PageTiming {} {
  set_time_limit(120s)
  tab = join()
  opening = read_chalk(tab)
  play(tab, watch(tab))
  wait_for(tab, "You caught it!")
  tab.click("Pause")
  tab.click(css(".trail li:first-child button"))
  wait(slot)
  if each(true, false) { tab.click("Stop") }
  tab.click(css(".trail li:last-child button"))
  cut_at = latest_frame()
  wait_for(tab, "Paused")
  sounds = heard().filter(cue => cue.at > cut_at and cue.voice != :tick)
  expect sounds.size == opening.count(sound => sound != "rest")
}

test "a whole game ends with her score, and can be heard from start to finish" {
  set_time_limit(180s)
  tab = join()
  tab.set_frame_rate(4)
  for round in 0..6 {
    latest = watch(tab)
    play(
      tab,
      if round == 2 { ["clap", "clap", "clap", "clap", "clap", "clap", "clap"] } else { latest },
    )
    wait_for(tab, your_offer)
    play(tab, with_first_changed(latest))
    wait_for(tab, "The circle takes your change")
  }

  wait_for(tab, "You caught 5 of 6")
  told = deeds(tab)
  expect detail(tab) == "The pattern went through {told.size - 1} changes, and you made 6."
  expect tab.count(css(".tally .caught")) == 5

  // Her one miss can be practiced, which leaves the game as it was.
  tab.click("Practice")
  expect becomes_true(20s, () => headline(tab).ends_with("plays the version after"))
  expect to_practice(tab).map(deed => "{deed}.") == [detail(tab)]
  tab.click("Stop practicing")
  expect headline(tab) == "You caught 5 of 6"

  tab.click("Hear it all")
  wait(slot * 4)
  for deed in told {
    expect detail(tab) == "{deed}."
    wait(slot * 8)
  }

  tab.click("Play again")
  expect deeds(tab).is_empty() and tab.is_visible("0 caught")
}

test "a miss is listed to practice, in words and as a pattern, and outlasts a reload" {
  set_time_limit(120s)
  tab = join_theos_swap()
  expect to_practice(tab).is_empty()
  play(tab, named("S.C.C..."))
  wait_for(tab, "That one got past you")
  expect to_practice(tab) == [theos_deed]

  tab.click("Pause")
  tab.reload()
  expect to_practice(tab) == [theos_deed]
  expect tab.count(css(".to-practice .strip .sound-shape")) == 3
  expect tab.count(css(".to-practice .strip > :nth-child(5).changed .knees")) == 1
}

test "a catch or a slip isn't listed to practice" {
  set_time_limit(120s)
  (letters, verdict) = each(("S.C.K...", "caught"), ("S.K.K...", "slipped"))
  tab = join_theos_swap()
  play(tab, named(letters))
  expect becomes_true(10s, () => headline(tab) != your_repeat)
  expect tab.texts(css(".tally li"))[0] == verdict and to_practice(tab).is_empty()
}

test "what was saved before there was a list still opens, with an empty one" {
  tab = open_with([
    ("memory", `{"catches":[["swap",[false]]]}`),
    ("settings", `{"pace":"sprint","bar":"long","chalk":"always"}`),
    ("delay", `{"in_use":200,"last_measure":200}`),
  ])

  tab.click("Join the circle")
  expect tab.is_visible("0 of 1 caught") and read_chalk(tab).size == 12
  expect tab.has_text(css(".delay"), "200 ms late") and to_practice(tab).is_empty()
}

test "a saved entry isn't shown unless its versions are one edit apart" {
  (after, is_shown) = each(
    (`"stamp",null,"clap",null,"knees",null`, true),
    (`"stamp",null,"clap",null,"clap",null`, false),
    (`"stamp",null,"knees",null,"knees",null`, false),
    (`"stamp",null,"clap",null,"knees",null,null,null`, false),
    ("nonsense", false),
  )

  before = `"stamp",null,"clap",null,"clap",null`
  saved = `{"before":[` + before + `],"after":[` + after + `],"child":"theo","pace":"skip"}`
  tab = open_with([("misses", `{"entries":[` + saved + "]}")])
  expect tab.is_visible("Join the circle")
  expect if is_shown { to_practice(tab) == [theos_deed] } else { to_practice(tab).is_empty() }
}

test "starting afresh asks about the list, and empties it, even if nothing else is saved" {
  tab = open_with_misses([theos_swap])
  tab.store(:local, "delay", none)
  tab.click("Start afresh")
  expect tab.has_text(css("dialog"), "your list to practice")
  tab.press("escape")
  expect to_practice(tab) == [theos_deed]
  for label in ["Start afresh", "Forget"] { tab.click(label) }
  tab.reload()
  expect to_practice(tab).is_empty()
}

// How many places give a version or name the change, to her eyes or to a screen reader.
fn giveaways(tab: BrowserTab) -> Int {
  selectors = [
    ".square .sound-shape", ".square .sr-only", ".strip .sound-shape", ".changed", ".theo .burst",
    "[aria-label*=swapped]", "[aria-label*=rest]",
  ]

  selectors.sum(it => tab.count(css(it)))
    + if tab.screen().contains("swapped the clap") { 1 } else { 0 }
}

test "at step 3 nothing gives the change away, even in a pause, until her verdict or she stops" {
  set_time_limit(180s)
  tab = join_theos_swap()
  play(tab, named("S.C.C..."))
  wait_for(tab, "That one got past you")
  tab.click("Pause")
  tab.click(entry(1))
  tab.set_frame_rate(5)
  for _ in 0..2 { _ = have_a_try(tab, "S.C.K...") }
  wait_for(tab, version_before)
  expect step_shown(tab) == "Step 3 of 3"
  while headline(tab) != "That bar was yours" {
    expect giveaways(tab) == 0
    wait(200ms)
  }

  expect giveaways(tab) == 0 and tab.is_enabled(entry(1))
  if each(true, false) {
    tab.click("Stop practicing")
  } else {
    tab.click("Carry on")
    expect have_a_try(tab, "S.C.C...") == "That one got past you"
    expect read_chalk(tab) == named("S.C.K...")
  }

  expect to_practice(tab) == [theos_deed] and deeds(tab) == ["Mina started it", theos_deed]
  expect tab.count(css("[aria-label*=swapped][aria-label*=rest]")) == 2
}

test "a game's version can be heard while a practice is paused, and not while it plays" {
  set_time_limit(120s)
  tab = open_with_misses([theos_swap])
  tab.click("Join the circle")
  play(tab, watch(tab))
  wait_for(tab, "You caught it!")
  tab.click("Pause")
  tab.click(entry(1))
  oldest = css(".trail li:last-child button")
  expect tab.is_disabled(oldest)

  tab.click("Pause")
  tab.click(oldest)
  expect detail(tab) == "Mina started it."
  wait_for(tab, "Paused")
  tab.click("Carry on")
  expect headline(tab) == version_before
}
