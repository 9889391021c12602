import test_tabs { BrowserTab, css, open_tab }
import ./fixtures { theos_swap }
import ./helpers {
  FakeSpeaker, detail, entry, join, no_delay, open_with, open_with_misses, play, read_chalk,
  wait_for, watch, with_sound, your_offer,
}
import ./speaker { Speaker }

with test_tabs, Speaker = FakeSpeaker {}

fn scores(tab: BrowserTab) -> List<Text> { tab.texts(css(".ear small")) }

// What the scores should be if only the change that the caption describes has been met.
fn only_score(tab: BrowserTab, score: Str) -> List<Text> {
  verbs = ["added", "removed", "shifted", "swapped"]
  verbs.map(verb => if detail(tab).contains(verb) { score } else { "not met yet" })
}

test "a catch is counted for its own kind, and her delay is reported" {
  set_time_limit(120s)
  tab = join()
  play(tab, watch(tab), delay: 200ms)
  wait_for(tab, "You caught it!")
  expect scores(tab) == only_score(tab, "1 of 1 caught")
  expect tab.texts(css(".tally li")) == ["caught"] + List.filled(5, Text("to come"))

  // Her turn begins at 8,960 ms, and she counts from the frame at 9,000, which adds 40 ms.
  expect tab.texts(css(".delay")) == ["You play about 240 ms late, and that's allowed for."]
}

// This early, a first sound that's 30 ms out comes before the page listens.
test "a player who's almost a slot early is warned, and isn't told that it's allowed for" {
  set_time_limit(120s)
  tab = join()
  play(tab, watch(tab), delay: -340ms)
  wait_for(tab, "You caught it!")
  expect tab.texts(css(".delay"))
    == ["You play about 300 ms early, so your first sound may be missed. Let the count finish."]
}

test "her delay is kept for the next game, and the next visit" {
  set_time_limit(120s)
  tab = join()
  play(tab, watch(tab), delay: 200ms)
  wait_for(tab, "You caught it!")
  tab.click("Pause")
  if each(true, false) {
    tab.click("Start over")
  } else {
    tab.reload()
    tab.click("Join the circle")
  }

  expect tab.texts(css(".delay")) == ["You play about 240 ms late, and that's allowed for."]
}

fn delay_told(tab: BrowserTab) -> Text { tab.texts(css(".delay")).join("") }

fn join_with_delay(stored: Str) -> BrowserTab {
  tab = open_with([("delay", stored)])
  tab.set_frame_rate(50)
  tab.click("Join the circle")
  tab
}

test "her delay is told from 20 ms, late or early" {
  (delay, told) = each(
    (19, ""),
    (-19, ""),
    (20, "You play about 20 ms late, and that's allowed for."),
    (-20, "You play about 20 ms early, and that's allowed for."),
  )

  expect delay_told(join_with_delay("\{\"in_use\":{delay}}")) == told
}

test "a new delay takes two bars, and outlasts a reload" {
  set_time_limit(120s)
  tab = join_with_delay(no_delay)
  latest = watch(tab)
  play(tab, latest, delay: 400ms)
  wait_for(tab, "You caught it!")
  expect delay_told(tab) == ""

  wait_for(tab, your_offer)
  play(tab, latest, delay: 420ms)
  wait_for(tab, "That was the same pattern")
  tab.click("Pause")
  tab.reload()
  tab.click("Join the circle")
  expect delay_told(tab) == "You play about 420 ms late, and that's allowed for."
}

test "starting afresh, in this tab or another, forgets her delay in the middle of a game" {
  set_time_limit(120s)
  tab = join_with_delay(`{"in_use":900,"last_measure":900}`)
  expect delay_told(tab) == "You play about 900 ms late, and that's allowed for."
  tab.click("Pause")
  forgetful = if each(true, false) { tab } else { open_tab("/") }
  for label in ["Start afresh", "Forget"] { forgetful.click(label) }
  expect delay_told(tab) == "" and not tab.is_visible("Start afresh")

  tab.click("Carry on")
  play(tab, watch(tab), delay: 400ms)
  wait_for(tab, "You caught it!")
  expect delay_told(tab) == "You play about 400 ms late, and that's allowed for."
}

test "a saved delay that's too early to allow for gets its warning, and a damaged one is ignored" {
  expect delay_told(join_with_delay(`{"in_use":-300}`)).ends_with("Let the count finish.")
  expect delay_told(join_with_delay("nonsense")) == ""
}

test "a miss is remembered after a reload" {
  set_time_limit(120s)
  tab = join()
  opening = read_chalk(tab)
  _ = watch(tab)
  play(tab, opening)
  wait_for(tab, "That one got past you")
  expected = only_score(tab, "0 of 1 caught")
  expect tab.texts(css(".tally li"))[0] == "missed" and tab.is_visible("0 caught")

  // Leaving would pause the game too, but a page that's being reloaded can't call a fake speaker.
  tab.click("Pause")
  tab.reload()
  expect scores(tab) == expected
}

test "a slip elsewhere in the bar loses the handkerchief, and isn't held against the kind" {
  set_time_limit(120s)
  tab = join()
  play(tab, with_sound(watch(tab), 7, "clap"))
  wait_for(tab, "The change was right, but something else slipped")
  expect tab.texts(css(".tally li"))[0] == "slipped" and tab.count(css(".mark.wrong")) == 1
  expect scores(tab) == List.filled(4, Text("not met yet"))
}

test "one tap in place of a removal is counted as a miss at removals" {
  set_time_limit(120s)
  tab = open_with([("memory", `{"catches":[["remove",[false,false,false,false,false]]]}`)])
  tab.set_frame_rate(20)
  tab.click("Join the circle")
  _ = watch(tab)
  play(tab, ["knee slap"])
  wait_for(tab, "That one got past you")

  // The opening had no sound to spare, so Theo made room.
  expect detail(tab).starts_with("Ada removed")
  expect scores(tab) == only_score(tab, "0 of 6 caught")
}

test "the ear names the kind that she misses most, and can be made to forget" {
  tab = open_with([
    ("memory", `{"catches":[["add",[true,false,true]],["shift",[false,false,true]]]}`),
  ])
  expect scores(tab) == ["2 of 3 caught", "not met yet", "1 of 3 caught", "not met yet"]
  expect tab.count(css(".tries .missed")) == 3 and tab.count(css(".tries .caught")) == 3
  expect tab.texts(css(".leaning")) == ["Expect more shifted sounds."]

  tab.click("Start afresh")
  tab.press("escape")
  expect scores(tab)[0] == "2 of 3 caught"
  tab.click("Start afresh")
  tab.click("Forget")
  expect scores(tab) == List.filled(4, Text("not met yet"))
}

test "the ear names each kind that ties for the most misses, unless all four do" {
  (saved, leaning) = each(
    (
      `{"catches":[["add",[false,false]],["shift",[false,false]],["swap",[false]]]}`,
      "Expect more added and shifted sounds.",
    ),
    (
      `{"catches":[["add",[false]],["remove",[false]],["shift",[false]],["swap",[false]]]}`,
      "The kinds of change that you miss will come round more often.",
    ),
  )

  expect open_with([("memory", saved)]).texts(css(".leaning")) == [leaning]
}

test "what's remembered decides the changes that she's given" {
  set_time_limit(120s)
  tab = open_with([("memory", `{"catches":[["swap",[false,false,false,false,false,false]]]}`)])
  tab.set_frame_rate(2)
  tab.click("Join the circle")

  // A swap is the only change that leaves the rests where they were.
  var swaps = 0
  for _ in 0..10 {
    opening = read_chalk(tab)
    if watch(tab).map(it => it == "rest") == opening.map(it => it == "rest") { swaps += 1 }
    tab.click("Pause")
    tab.click("Start over")
  }

  expect swaps >= 7
}

test "a damaged memory is treated as an empty one" {
  expect scores(open_with([("memory", "nonsense")])) == List.filled(4, Text("not met yet"))
}

test "in a practice, whether her delay is allowed for goes by the slot of that try" {
  tab = open_with_misses([theos_swap])
  tab.store(:local, "delay", `{"in_use":-300}`)
  for label in ["Join the circle", "Pause"] { tab.click(label) }
  tab.click(entry(1))
  expect delay_told(tab).ends_with("that's allowed for.")
  tab.click("Stop practicing")
  expect delay_told(tab).ends_with("Let the count finish.")
}
