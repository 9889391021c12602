import test_tabs { BrowserTab, css, open_tab, wait }
import ./fixtures { miss_of, theos_swap }
import ./helpers {
  FakeSpeaker, beat, entry, have_a_try, headline, join, join_theos_swap, named, open_with_misses,
  play, press_at, read_chalk, slot, start_of_her_bar, step_shown, to_practice, wait_for, watch,
  your_repeat,
}
import ./speaker { Speaker }
import ./timing { PageTiming, Timing }

with test_tabs, Speaker = FakeSpeaker {}

fn style_of(tab: BrowserTab, selector: Str) -> Text {
  tab.attribute(css(selector), "style") else ""
}

test "before a game, the pads make her own figure move for a moment" {
  tab = open_tab("/")
  tab.press("k")
  expect tab.count(css(".figure.you .burst.knees")) == 1 and tab.count(css(".burst")) == 1
  wait(300ms)
  expect tab.count(css(".burst")) == 0
}

test "the chalk lights each slot as the child acts it out" {
  tab = join()
  opening = read_chalk(tab)
  wait(beat * 4 + 80ms)
  for index, sound in opening {
    expect tab.count(css(".slot:nth-child({index + 1}).current")) == 1
    expect tab.count(css(".figure.mina .burst")) == if sound == "rest" { 0 } else { 1 }
    wait(slot)
  }
}

test "the spotlight and the handkerchief go to whoever's turn it is" {
  tab = join()
  wait_for(tab, "Theo changes one thing")
  expect style_of(tab, ".spotlight").contains("translate(250px, 298px)")
  expect tab.count(css(".fox .cloth")) == 1 and tab.count(css(".dropped")) == 0

  _ = watch(tab)
  expect style_of(tab, ".spotlight").contains("translate(480px, 604px)")
  expect tab.count(css(".fox .cloth")) == 0 and tab.count(css(".dropped")) == 1
}

test "before her verdict, her marks already allow for her measured delay"
    with Timing = PageTiming {} {
  set_time_limit(120s)
  tab = join_theos_swap()
  tab.store(:local, "delay", `{"in_use":320,"last_measure":320}`)
  press_at(tab, start_of_her_bar(tab), [("l", 320), ("j", 960)])
  expect headline(tab) == your_repeat and tab.count(css(".mark")) == 2
  expect style_of(tab, ".mark:nth-child(1)").contains("left: 6.25%")
  expect style_of(tab, ".mark:nth-child(2)").contains("left: 31.25%")
}

test "once judged, a late player's marks sit under the middles of their slots" {
  set_time_limit(120s)
  tab = join()
  latest = watch(tab)
  play(tab, latest, delay: 200ms)
  wait_for(tab, "You caught it!")
  var marks = 0
  for index, sound in latest {
    if sound == "rest" { continue }
    marks += 1
    expect style_of(tab, ".mark:nth-child({marks})").contains("left: {6.25 + 12.5 * F64(index)}%")
  }

  expect tab.count(css(".mark")) == marks
}

test "once she's got it, Next one takes the top entry, if any remain" {
  set_time_limit(180s)
  others = [miss_of("S.C.C.", "S.C.CK", child: :ada), miss_of("K.K.C.", "K.S.C.")][..each(0, 2)]
  tab = open_with_misses(others + [theos_swap])
  tab.set_frame_rate(5)
  tab.click(entry(others.size + 1))
  for _ in 0..3 { _ = have_a_try(tab, "S.C.K...") }
  expect headline(tab) == "You've got it" and to_practice(tab).size == others.size
  if others.is_empty() {
    expect tab.texts(css(".choices button")) == ["Join the circle"]
    tab.click("Join the circle")
    expect headline(tab) == "Mina starts the pattern"
  } else {
    tab.click("Next one")
    expect headline(tab) == "Ada plays the version before" and read_chalk(tab) == named("S.C.C.")
    expect step_shown(tab) == "Step 1 of 3"
  }
}

test "choosing another entry leaves this one on the list, and begins at step 1" {
  set_time_limit(120s)
  tab = open_with_misses([theos_swap, miss_of("S.C.C.", "S.C.CK", child: :ada)])
  tab.click(entry(1))
  _ = have_a_try(tab, "S.C.K...")
  wait(6s)
  expect step_shown(tab) == "Step 2 of 3"
  tab.click(entry(2))
  expect headline(tab) == "Ada plays the version before" and step_shown(tab) == "Step 1 of 3"
  expect tab.texts(css("[aria-current=true] .deed")) == ["Ada added a knee slap on the & after 3"]
  expect to_practice(tab).size == 2
}
