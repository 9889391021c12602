// At this pace a slot is 400 ms, so a beat is 800 ms and the bar is 3,200 ms.
fn turn_for(part: Part) -> Turn { Turn { part, starts_at: 1000, pace: :stroll, bar: :usual } }

test "a child's turn is two beats of lead-in and a bar" {
  turn = turn_for(:change)
  expect turn.bar_starts_at() == 2600 and turn.ends_at() == 5800
  expect [2599, 2600, 3000].map(now => turn.slot_at(now)) == [-1, 0, 1]
}

test "her turn has a beat to spare, and more if she begins late" {
  var turn = turn_for(:repeat)
  expect turn.bar_starts_at() == 4200 and turn.ends_at() == 8200
  turn.tap(:clap, 4200 + 1700)
  expect turn.ends_at() == 9800
}

test "taps during the count, after the end or in a child's turn are only noise" {
  var hers = turn_for(:offer), theirs = turn_for(:change)
  for now in [3400, 3799, 3800, 8200] { hers.tap(:clap, now) }
  theirs.tap(:clap, 3000)
  expect hers.taps == [Tap { sound: :clap, at: -400 }] and theirs.taps.is_empty()
}

test "being early is allowed for up to three quarters of a slot, and being late always is" {
  turns = [-301, -300, 0, 5000].map(usual_delay => Turn { ..turn_for(:offer), usual_delay })
  expect turns.map(turn => turn.allows_for_usual_delay()) == [false, true, true, true]
}

test "one sound from both hands is one tap, but two sounds are two" {
  var turn = turn_for(:repeat)
  turn.tap(:clap, 4200)
  turn.tap(:clap, 4230)
  turn.tap(:stamp, 4240)
  expect turn.taps == [Tap { sound: :clap, at: 0 }, Tap { sound: :stamp, at: 40 }]
}

test "the same sound is a bounce after 59 ms, and a second tap after 60" {
  var turn = turn_for(:repeat)
  for now in [4200, 4259, 4260] { turn.tap(:clap, now) }
  expect turn.taps.map(tap => tap.at) == [0, 60]
}

test "at Sprint, a hurried clap after a dragged one is still collected" {
  var turn = Turn { ..turn_for(:repeat), pace: :sprint }
  for at in [62, 250 - 62] { turn.tap(:clap, turn.bar_starts_at() + at) }
  expect turn.taps.map(tap => tap.at) == [62, 188]
}

test "a slow turn's slots are half as long again, and its count and its listening go by them" {
  var turn = Turn { ..turn_for(:repeat), is_slow: true }
  expect Pace.all.map(pace => Turn { ..turn, pace }.slot_ms()) == [600, 480, 375]
  expect turn.bar_starts_at() == 5800 and turn.ends_at() == 11_800
  for (sound, at) in [(Sound.clap, -3601), (:stamp, -3600), (:clap, -601), (:stamp, -600)] {
    turn.tap(sound, 5800 + at)
  }

  expect turn.taps.map(tap => tap.at) == [-600]
  expect turn.taps_since_count.map(tap => tap.at) == [-3600, -601, -600]
}
