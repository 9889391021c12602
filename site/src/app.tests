import test_tabs { BrowserTab, becomes_true, css, open_blank_tab, wait }
import ./fixtures { miss_of, theos_swap }
import ./helpers {
  FakeSpeaker, beat, body_sounds, detail, entry, have_a_try, headline, heard, join, join_theos_swap,
  latest_frame, named, no_delay, open_with_misses, play, read_chalk, saved_list, slot, step_shown,
  theos_deed, to_practice, version_before, wait_for, watch, with_sound, your_offer, your_repeat,
  your_try,
}
import ./misses { Miss }

with test_tabs, Speaker = FakeSpeaker {}

test "the round in README.md goes as it says" {
  set_time_limit(120s)
  tab = join_theos_swap()
  play(tab, named("S.C.K..."))
  wait_for(tab, "You caught it!")
  wait_for(tab, your_offer)
  play(tab, named("S.C.K.C."))
  wait_for(tab, "The circle takes your change")
  expect detail(tab) == "You added a clap on beat 4."
  expect becomes_true(10s, () => headline(tab).starts_with("Ada"))
  expect read_chalk(tab) == named("S.C.K.C.")
}

test "she catches a change and offers her own, and a steady delay counts as neither" {
  set_time_limit(120s)
  delay = each(0ms, 160ms, 900ms)
  tab = join()
  latest = watch(tab)
  expect read_chalk(tab).is_empty()
  play(tab, latest, delay: delay)
  wait_for(tab, "You caught it!")

  wait_for(tab, your_offer)
  expect read_chalk(tab) == latest and latest[7] == "rest"
  hers = with_sound(latest, 7, "knee slap")
  play(tab, hers, delay: delay)
  wait_for(tab, "The circle takes your change")
  expect detail(tab) == "You added a knee slap on the & after 4."

  wait_for(tab, "Ada changes one thing")
  expect read_chalk(tab) == hers
}

test "a late player can clap along with the count, in her repeat and in her offer" {
  set_time_limit(120s)
  tab = join()
  latest = watch(tab)
  play(tab, latest, delay: 330ms, claps_count: true)
  wait_for(tab, "You caught it!")
  expect tab.count(css(".mark")) == latest.count(sound => sound != "rest")

  wait_for(tab, your_offer)
  play(tab, with_sound(latest, 7, "clap"), delay: 330ms, claps_count: true)
  wait_for(tab, "The circle takes your change")
  expect detail(tab) == "You added a clap on the & after 4."
}

test "if she comes in on the count's 1, it's still the pattern, and she's told to wait" {
  set_time_limit(120s)
  advice = "You came in early. Let the count finish."
  tab = join()
  latest = watch(tab)
  play(tab, latest, delay: -640ms)
  wait_for(tab, "You caught it!")
  expect detail(tab) == "{tab.texts(css(".deed"))[0]}. {advice}"

  wait_for(tab, your_offer)
  play(tab, latest, delay: -640ms)
  wait_for(tab, "That was the same pattern")
  expect detail(tab) == "Have one more try. {advice}"
  expect tab.count(css(".deed")) == 2 and tab.count(css(".delay")) == 0
}

test "playing the old version is a miss, and the neighbor plays the new one again" {
  set_time_limit(120s)
  tab = join()
  opening = read_chalk(tab)
  latest = watch(tab)
  play(tab, opening)
  wait_for(tab, "That one got past you")
  wait_for(tab, "Theo plays it again")
  expect read_chalk(tab) == latest
}

test "an offer of no change or of two is turned down, and the pattern goes on as it was" {
  set_time_limit(120s)
  tab = join()
  latest = watch(tab)
  play(tab, latest)
  wait_for(tab, your_offer)
  play(tab, latest, delay: slot)
  wait_for(tab, "That was the same pattern")
  expect detail(tab) == "Have one more try."

  wait_for(tab, your_offer)
  play(tab, with_sound(with_sound(latest, 7, "clap"), 6, "stamp"))
  wait_for(tab, "That was more than one change")
  expect detail(tab) == "The pattern stays as it was."
  wait_for(tab, "Ada changes one thing")
  expect read_chalk(tab) == latest
}

test "a held key, a clicked pad and a pad pressed by Enter are one tap each" {
  tab = join()
  _ = watch(tab)
  wait(beat * 4)
  tab.key_down("f")
  wait(slot)
  tab.key_repeat("f")
  tab.key_up("f")
  tab.hover("Stamp")
  tab.pointer_down()
  wait(slot)
  tab.pointer_up()
  tab.press_in("Knees", "enter")
  expect ["clap", "stamp", "knees"].map(name => tab.count(css(".mark .{name}"))) == [1, 1, 1]
}

test "after a pause in the middle of her bar, she hears the pattern again and starts afresh" {
  set_time_limit(120s)
  tab = join()
  latest = watch(tab)
  play(tab, ["stamp", "stamp"])
  match each("key", "button", "hidden") {
    "key" => tab.press("p")
    "button" => tab.click("Pause")
    else => tab.hide()
  }

  wait(30s)
  tab.show()
  tab.click("Carry on")
  expect headline(tab) == "Theo plays it again"
  wait_for(tab, your_repeat)
  play(tab, latest)
  wait_for(tab, "You caught it!")
}

test "she's counted in, and if she stays silent the circle waits and lets her try again" {
  set_time_limit(120s)
  tab = join()
  latest = watch(tab)
  var counts = List<Text>()
  wait(slot)
  for _ in 0..5 {
    counts.push(tab.texts(css(".countdown")).join(""))
    wait(beat)
  }

  expect counts == ["", "3", "2", "1", ""]
  wait_for(tab, "That bar was yours")
  tab.click("Carry on")
  wait_for(tab, your_repeat)
  play(tab, latest)
  wait_for(tab, "You caught it!")
}

test "starting over from a pause begins a new game" {
  tab = join()
  _ = watch(tab)
  tab.press("p")
  tab.click("Start over")
  expect headline(tab) == "Mina starts the pattern"
}

test "the game fits a phone, and can be played with a finger" {
  set_time_limit(120s)
  tab = open_blank_tab()
  tab.add_touch_screen()
  tab.resize(360, 640)
  tab.visit("/")
  tab.set_frame_rate(4)
  for label in ["Settings", "6 beats", "Done", "Join the circle"] { tab.tap(label) }
  _ = watch(tab)
  wait(beat * 4)
  tab.tap("Stamp")
  wait(slot)
  tab.tap("Clap")
  expect tab.count(css(".mark")) == 2

  pad = tab.bounding_box("Clap")
  expect pad.y + pad.height <= 640.0 and not tab.overflows_horizontally(css("html"))
}

test "she practices a miss slowly and then at its own pace, whatever the settings"
    with Timing = PageTiming {} {
  set_time_limit(180s)
  tab = join_theos_swap()
  play(tab, named("S.C.C..."))
  wait_for(tab, "That one got past you")
  expect tab.is_disabled(entry(1))
  for label in ["Settings", "Sprint", "6 beats", "By ear", "Done"] { tab.click(label) }
  began = latest_frame()
  tab.click(entry(1))
  expect headline(tab) == version_before and read_chalk(tab) == named("S.C.C...")
  for words in ["Theo plays the version after", your_try] {
    wait_for(tab, words)
    expect read_chalk(tab) == named("S.C.K...")
    expect tab.count(css(".slot:nth-child(5).changed")) == 1
  }

  for verdict in ["You caught it!", "You caught it!", "You've got it"] {
    expect to_practice(tab) == [theos_deed]
    expect have_a_try(tab, "S.C.K...") == verdict and detail(tab) == "{theos_deed}."
  }

  expect to_practice(tab).is_empty() and not tab.is_visible("Stop practicing")
  expect tab.texts(css(".ear small"))[3] == "0 of 1 caught"

  cues = heard().filter(cue => cue.at > began)
  sounds = body_sounds(cues)
  expect sounds.size == 18
  for index, gap in [960, 960, 640, 640, 640, 640] {
    version = sounds[3 * index..3 * index + 3]
    expect version.map(cue => cue.at - version[0].at) == [0, gap, 2 * gap]
    expect version[2].voice == if index % 2 == 0 { :clap } else { :knees }
  }

  // The last catch gets the rising bells too.
  expect cues[cues.size - 4..].map(cue => cue.pitch) == [4.0, 7.0, 9.0, 12.0]
  tab.click("Carry on")
  expect headline(tab) == "That one got past you"
}

test "the page shows her step, and if she stops, the entry stays and begins again at step 1" {
  set_time_limit(180s)
  tab = open_with_misses([theos_swap])
  tab.click(entry(1))
  for (letters, verdict, step) in [
    ("S.C.C...", "That one got past you", 1),
    ("S.C.K...", "You caught it!", 1),
    ("S.K.K...", "The change was right, but something else slipped", 2),
    ("S.C.K...", "You caught it!", 2),
  ] {
    expect have_a_try(tab, letters) == verdict and step_shown(tab) == "Step {step} of 3"
  }

  tab.click("Stop practicing")
  expect tab.is_visible("Join the circle") and to_practice(tab) == [theos_deed]
  tab.click(entry(1))
  expect step_shown(tab) == "Step 1 of 3"
}

test "a practice allows for a late or early bar, measures neither, and waits for a silent one" {
  set_time_limit(180s)
  (delay, advice) = each((300ms, ""), (-960ms, " You came in early. Let the count finish."))
  tab = open_with_misses([theos_swap])
  tab.click(entry(1))
  expect have_a_try(tab, "S.C.K...", delay: delay) == "You caught it!"
  expect detail(tab) == "{theos_deed}.{advice}"

  wait_for(tab, "That bar was yours")
  tab.click("Carry on")
  expect headline(tab) == version_before and read_chalk(tab) == named("S.C.C...")
  expect step_shown(tab) == "Step 2 of 3"
  expect tab.stored(:local, "delay") == no_delay
  expect tab.stored(:local, "memory") is none
}

// The longest bars, and the longest words.
fn full_list() -> List<Miss> {
  List.filled_by(
    8,
    index => miss_of(
      "S{".".repeat(index)}K.".pad_end(12, fill: '.'),
      "S{".".repeat(index)}.K".pad_end(12, fill: '.'),
    ),
  )
}

test "a full list doesn't move the yard or the pads on a laptop, or make the page longer" {
  set_time_limit(120s)
  (width, height) = each((1366, 657), (1440, 800))
  tab = open_with_misses([])
  tab.resize(width, height)
  boxes = tab.bounding_boxes(css(".stage, .pad"))
  tab.store(:local, "misses", saved_list(full_list()))
  for target in [Text("Join the circle"), "Pause", entry(8), "Start afresh"] {
    tab.click(target)
    expect tab.bounding_boxes(css(".stage, .pad")) == boxes
  }

  expect boxes.all(box => box.y + box.height <= F64(height))
}

// The ring is drawn up to 4 px outside an entry, and the list cuts off whatever is outside it.
test "on a laptop, the focus ring on the top entry is whole, even after the list has scrolled" {
  set_time_limit(120s)
  tab = open_with_misses(full_list())
  tab.resize(1366, 657)
  tab.focus("Stamp")
  others = each(0, 7)
  for _ in 0..=others { tab.press("tab") }
  for _ in 0..others { tab.press("shift+tab") }
  expect tab.is_focused(entry(1))
  (list, top) = (tab.bounding_box(css(".to-practice ol")), tab.bounding_box(entry(1)))
  expect top.y - list.y >= 4.0 and top.x - list.x >= 4.0
  expect list.x + list.width - (top.x + top.width) >= 4.0
}

test "on a phone, starting a practice brings the yard and the pads into view" {
  set_time_limit(120s)
  (width, height) = each((360, 640), (740, 360))
  tab = open_with_misses(full_list())
  tab.resize(width, height)
  for number in [8, 7] {
    tab.hover(entry(number))
    expect tab.bounding_box(css(".stage")).y < 0.0
    tab.click(entry(number))
    wait(200ms)
    for box in tab.bounding_boxes(css(".stage, .pad, .practice-bar button")) {
      expect 0.0 <= box.y and box.y + box.height <= F64(height)
    }
  }

  expect not tab.overflows_horizontally(css("html"))
}

test "on a phone, Next one brings the yard into view too" {
  set_time_limit(180s)
  tab = open_with_misses([theos_swap] + full_list())
  tab.resize(360, 640)
  tab.set_frame_rate(3)
  tab.click(entry(1))
  for _ in 0..3 { _ = have_a_try(tab, "S.C.K...") }
  tab.scroll_by(css("html"), 0.0, 300.0)
  expect tab.bounding_box(css(".yard")).y < 0.0
  tab.click("Next one")
  wait(400ms)
  expect tab.bounding_box(css(".stage")).y >= 0.0
}

// All that she plays by is on the screen, whole, and big enough to use.
fn expect_all_in_view(tab: BrowserTab, width: Int, height: Int) {
  parts = ".caption h2, .caption p, .tarmac, .practice-bar > *, .board, .choices, .pad, .pad strong"
  for box in tab.bounding_boxes(css(parts)) {
    expect 0.0 <= box.y and box.y + box.height <= F64(height) + 0.1
    expect 0.0 <= box.x and box.x + box.width <= F64(width)
  }

  (stage, middle) = (tab.bounding_box(css(".stage")), tab.bounding_box(css(".board, .choices")))
  expect middle.y + middle.height <= stage.y + stage.height
  expect tab.bounding_box(css(".tarmac")).width >= 150.0
  for box in tab.bounding_boxes(css(".pad")) { expect box.height >= 60.0 }
}

test "on a short phone, the caption, the ring, the chalk and the pads are on the screen together" {
  set_time_limit(120s)
  (width, height) = each((375, 553), (360, 560))
  tab = open_with_misses([theos_swap])
  tab.resize(width, height)
  tab.click("Join the circle")
  expect_all_in_view(tab, width, height)
  for target in [Text("Pause"), entry(1)] { tab.click(target) }
  wait(200ms)
  expect tab.is_visible("Stop practicing")
    and tab.texts(css(".pad strong")) == ["Clap", "Knees", "Stamp"]
  expect_all_in_view(tab, width, height)
}

test "they're in view on any screen from 320 by 454 up, playing or paused, upright or on its side" {
  set_time_limit(240s)
  tab = open_with_misses([theos_swap])
  tab.click(each(Text("Join the circle"), entry(1)))
  if each(false, true) { tab.click("Pause") }
  for width in [320, 360, 414, 560, 600, 601, 740, 941, 1280] {
    for height in [320, 454, 500, 501, 553, 570, 620, 700, 800] {
      if height < 454 and width < 560 { continue }
      tab.resize(width, height)
      expect_all_in_view(tab, width, height)
    }
  }
}

test "a phone that has the room keeps its tall pads, and a ring as wide as the stage" {
  set_time_limit(120s)
  (target, width, height) =
    each((entry(1), 360, 640), (entry(1), 375, 643), (Text("Join the circle"), 375, 606))
  tab = open_with_misses([theos_swap])
  tab.resize(width, height)
  tab.click(target)
  yard = tab.bounding_box(css(".yard"))
  expect yard.width == F64(width - 20) and (yard.height - yard.width * 660.0 / 960.0).abs() < 0.1
  expect tab.bounding_box("Clap").height == 112.0
    and tab.bounding_box(css(".middle")).height == 124.0
}
