import test_tabs { css, open_blank_tab, wait }
import ./helpers {
  FakeSpeaker, beat, detail, headline, join, play, read_chalk, slot, wait_for, watch, with_sound,
  your_offer, your_repeat,
}

with test_tabs, Speaker = FakeSpeaker {}

test "she catches a change and offers her own, and a steady delay counts as neither" {
  set_time_limit(120s)
  delay = each(0ms, 160ms, 900ms)
  tab = join()
  latest = watch(tab)
  expect read_chalk(tab).is_empty()
  play(tab, latest, delay: delay)
  wait_for(tab, "You caught it!")

  wait_for(tab, your_offer)
  expect read_chalk(tab) == latest and latest[7] == "rest"
  hers = with_sound(latest, 7, "knee slap")
  play(tab, hers, delay: delay)
  wait_for(tab, "The circle takes your change")
  expect detail(tab) == "You added a knee slap on the & after 4."

  wait_for(tab, "Ada changes one thing")
  expect read_chalk(tab) == hers
}

test "a late player can clap along with the count, in her repeat and in her offer" {
  set_time_limit(120s)
  tab = join()
  latest = watch(tab)
  play(tab, latest, delay: 330ms, claps_count: true)
  wait_for(tab, "You caught it!")
  expect tab.count(css(".mark")) == latest.count(sound => sound != "rest")

  wait_for(tab, your_offer)
  play(tab, with_sound(latest, 7, "clap"), delay: 330ms, claps_count: true)
  wait_for(tab, "The circle takes your change")
  expect detail(tab) == "You added a clap on the & after 4."
}

test "if she comes in on the count's 1, it's still the pattern, and she's told to wait" {
  set_time_limit(120s)
  advice = "You came in early. Let the count finish."
  tab = join()
  latest = watch(tab)
  play(tab, latest, delay: -640ms)
  wait_for(tab, "You caught it!")
  expect detail(tab) == "{tab.texts(css(".deed"))[0]}. {advice}"

  wait_for(tab, your_offer)
  play(tab, latest, delay: -640ms)
  wait_for(tab, "That was the same pattern")
  expect detail(tab) == "Have one more try. {advice}"
  expect tab.count(css(".deed")) == 2 and tab.count(css(".delay")) == 0
}

test "playing the old version is a miss, and the neighbor plays the new one again" {
  set_time_limit(120s)
  tab = join()
  opening = read_chalk(tab)
  latest = watch(tab)
  play(tab, opening)
  wait_for(tab, "That one got past you")
  wait_for(tab, "Theo plays it again")
  expect read_chalk(tab) == latest
}

test "an offer of no change or of two is turned down, and the pattern goes on as it was" {
  set_time_limit(120s)
  tab = join()
  latest = watch(tab)
  play(tab, latest)
  wait_for(tab, your_offer)
  play(tab, latest, delay: slot)
  wait_for(tab, "That was the same pattern")
  expect detail(tab) == "Have one more try."

  wait_for(tab, your_offer)
  play(tab, with_sound(with_sound(latest, 7, "clap"), 6, "stamp"))
  wait_for(tab, "That was more than one change")
  expect detail(tab) == "The pattern stays as it was."
  wait_for(tab, "Ada changes one thing")
  expect read_chalk(tab) == latest
}

test "a held key, a clicked pad and a pad pressed by Enter are one tap each" {
  tab = join()
  _ = watch(tab)
  wait(beat * 4)
  tab.key_down("f")
  wait(slot)
  tab.key_repeat("f")
  tab.key_up("f")
  tab.hover("Stamp")
  tab.pointer_down()
  wait(slot)
  tab.pointer_up()
  tab.press_in("Knees", "enter")
  expect ["clap", "stamp", "knees"].map(name => tab.count(css(".mark .{name}"))) == [1, 1, 1]
}

test "after a pause in the middle of her bar, she hears the pattern again and starts afresh" {
  set_time_limit(120s)
  tab = join()
  latest = watch(tab)
  play(tab, ["stamp", "stamp"])
  match each("key", "button", "hidden") {
    "key" => tab.press("p")
    "button" => tab.click("Pause")
    else => tab.hide()
  }

  wait(30s)
  tab.show()
  tab.click("Carry on")
  expect headline(tab) == "Theo plays it again"
  wait_for(tab, your_repeat)
  play(tab, latest)
  wait_for(tab, "You caught it!")
}

test "she's counted in, and if she stays silent the circle waits and lets her try again" {
  set_time_limit(120s)
  tab = join()
  latest = watch(tab)
  var counts = List<Text>()
  wait(slot)
  for _ in 0..5 {
    counts.push(tab.texts(css(".countdown")).join(""))
    wait(beat)
  }

  expect counts == ["", "3", "2", "1", ""]
  wait_for(tab, "That bar was yours")
  tab.click("Carry on")
  wait_for(tab, your_repeat)
  play(tab, latest)
  wait_for(tab, "You caught it!")
}

test "starting over from a pause begins a new game" {
  tab = join()
  _ = watch(tab)
  tab.press("p")
  tab.click("Start over")
  expect headline(tab) == "Mina starts the pattern"
}

test "the game fits a phone, and can be played with a finger" {
  set_time_limit(120s)
  tab = open_blank_tab()
  tab.add_touch_screen()
  tab.resize(360, 640)
  tab.visit("/")
  tab.set_frame_rate(4)
  for label in ["Settings", "6 beats", "Done", "Join the circle"] { tab.tap(label) }
  _ = watch(tab)
  wait(beat * 4)
  tab.tap("Stamp")
  wait(slot)
  tab.tap("Clap")
  expect tab.count(css(".mark")) == 2

  pad = tab.bounding_box("Clap")
  expect pad.y + pad.height <= 640.0 and not tab.overflows_horizontally(css("html"))
}
