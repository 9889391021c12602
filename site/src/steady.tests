import ./fixtures { at_first_repeat }

// This shows that the proof's conditions can be met, by the player who first had trouble.
test "at Skip, a clap on the 1 and then the pattern is caught, 330 ms late" {
  game = at_first_repeat()
  count = [Tap { sound: :clap, at: 330 - 640 }]
  expect play_steadily(game, count, 330, [79, 0, -79, 0, 79, 0, -79, 0]) is :review(_, :caught)
}

test "at Skip, the pattern is caught when she comes in on the 1" {
  game = at_first_repeat()
  expect play_steadily(game, [], -640, [79, 0, -79, 0, 79, 0, -79, 0]) is :review(_, :caught)
}
