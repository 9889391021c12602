import test_tabs { css, open_tab, wait }
import ./fixtures { theos_swap }
import ./helpers {
  FakeSpeaker, entry, headline, join, open_with_misses, play, read_chalk, watch, your_repeat,
}
import ./speaker { Speaker }

with test_tabs, Speaker = FakeSpeaker {}

test "the pace and the bar are kept, and set the next game's timing" {
  tab = open_tab("/")
  for label in ["Settings", "Sprint", "6 beats", "Done"] { tab.click(label) }
  tab.reload()
  tab.set_frame_rate(20)
  tab.click("Join the circle")
  expect read_chalk(tab).size == 12

  // The opening is four beats of lead-in and six of bar, at 500 ms each.
  wait(4900ms)
  expect headline(tab) == "Mina starts the pattern"
  wait(200ms)
  expect headline(tab) == "Theo changes one thing"
}

test "opening the settings pauses the game, and a new bar waits for the next one" {
  tab = join()
  for label in ["Settings", "3 beats", "Done"] { tab.click(label) }
  tab.click("Carry on")
  expect read_chalk(tab).size == 8
  tab.click("Pause")
  tab.click("Start over")
  expect read_chalk(tab).size == 6
}

test "the settings say when they take effect in a game, and that they don't in a practice" {
  in_game = "A new pace or length takes effect when you start over."
  in_practice = "These settings are for games, and don't apply to a practice."
  (has_game, has_practice) = (each(false, true), each(false, true))
  tab = open_with_misses([theos_swap])
  if has_game { tab.click("Join the circle") }
  if has_game and has_practice { tab.click("Pause") }
  if has_practice { tab.click(entry(1)) }
  tab.click("Settings")
  expect tab.is_visible(in_game) == (has_game and not has_practice)
  expect tab.is_visible(in_practice) == has_practice
}

test "the pattern can be shown all the time" {
  tab = join()
  for label in ["Settings", "Always", "Done", "Carry on"] { tab.click(label) }
  latest = watch(tab)
  expect read_chalk(tab) == latest and latest.size == 8
}

test "by ear, nothing is chalked until she has had her try" {
  set_time_limit(120s)
  tab = join()
  for label in ["Settings", "By ear", "Done", "Carry on"] { tab.click(label) }
  expect tab.count(css(".board .sound-shape")) == 0
  expect watch(tab).is_empty()
  play(tab, ["clap"])
  expect test_tabs.becomes_true(10s, () => headline(tab) != your_repeat)
  expect read_chalk(tab).size == 8
}
