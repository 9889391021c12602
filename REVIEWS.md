# Reviews

## 2027-01-09, at ffb3e66

Patterns are written as in TICKET.md. Times are in ms from the start of her bar. It's a game at Skip
and her delay is measured as 0, unless a case says otherwise.

### What I tried

- **The built page in Chromium, with real key presses:** both bugs below, the three steps of a
  practice, a last-slot sound during a 700 ms stall, mashing the keys, a reload in mid-game, P in the
  Settings dialog, the focus ring on a laptop, and a phone's width.
- **Page tests:** a whole game with pauses in its verdicts, full storage, damaged storage, one entry
  practiced in two tabs, and random steps.
- **A turn by itself:** every pattern that a child can play in 3 or 4 beats, with every change in
  time, and unchanged at nine delays after a clapped or a stamped count. Also samples at all three
  lengths, with wobble, two mistakes, and a landing on the next "1".

Only the two bugs and the questions below came of it. Every change in time, with no other tap, was
read rightly.

### Bugs

**1. A steady delay counts as a change if she taps the count with stamps or knee slaps.**

- Input: a first game, with no delay measured, at Sprint with 3 beats. Theo turns `S.S.C.` into
  `S.S.K.`. She's 540 ms late throughout. She stamps the count at -960, -460 and 40, and plays S at
  540, S at 1040 and K at 1540. She does the same for her offer.
- Right: "You caught it!", and then "That was the same pattern". SPEC.md says that a steady delay
  never counts as a change. README.md says that when her last tap on the count falls in the bar,
  "the pattern itself is still recognized", and she's well short of its "nearly three slots late".
  The page gave those answers at a9f995f, before the last ticket, and measured her delay as 539.
- Seen: at 1500, before her knee slap, "That one got past you". The miss is saved in "To practice"
  and "Your ear", and her delay isn't measured. Her offer gets "The circle takes your change. You
  swapped the knee slap on beat 3 for a stamp."
- Also seen at step 2 of a practice of `S.S.C...` to `S.S.C.C.`, played 700 ms late. With a stamped
  count it's a slip, and with a clapped count it's caught. At 650 ms late, a stamped count spoils 20
  of the 1,755 patterns in 3 beats, and 39 of the 20,790 in 4.

**2. Landing on the next "1" still spoils some offers that were played in time.**

- Input: a 3-beat game in which Theo turns `K.K.C.` into `K.K.K.`. She offers C at 0, K at 640 and K
  at 1280, and lands on a clap at 1960, after her bar has ended at 1920.
- Right: "You swapped the knee slap on beat 1 for a clap." The ticket says that a landing mustn't
  spoil a good bar, in an offer too. README.md lets the page wait here for a late pattern's last
  knee slap, but that clap is no part of any late `K.K.K.`.
- Seen: "That was more than one change", at 2560, which uses up one of her two tries. Without the
  landing, the change is taken. In 4 beats, offering `C.C.C.K.` for `C.C.K.K.` with a clap at 2600
  goes the same way.

### For the owner to decide

README.md names each of these gaps, and each can hurt a player.

1. **Should a landing just before the next "1" be excused?** In the ticket's case 3, a stamp at 2520
   makes it a slip. A player who's measured as 100 ms early, which the page says is allowed for, gets
   a slip for landing squarely on her own "1" at 2460. One who's 100 ms late is excused.
2. **Should a bar in time ever wait, in case it's a late one?** Of all the changes in time, 38 of
   36,450 wait in 3 beats, and 66 of 578,340 in 4, by up to two beats. They include plain ones. Against
   `K.K.K.`, dropping the first sound and landing on a stamp at 1960 is passed on as "You swapped the
   knee slap on beat 3 for a stamp".
3. **Should a late player still have a dead beat?** Measured and playing 200 ms late, as wireless
   headphones could make her, she has case 1's verdict at 3200.
4. **Should the bells come with the caption, as the ticket says?** They begin half a beat later.
5. **Should a late count cost her anything?** At 520 ms late, clapping the count and nothing else is
   "That one got past you", and a real change after it is refused. An unchanged `C.C.C...` after it is
   passed on as an added clap. At 1000 ms late, over half of all patterns are cut short.
6. **Should being early turn the pattern into a change?** At 340 ms early, with a clap on the count's
   "1", an unchanged `S.C.K...` is passed on as "You removed the stamp on beat 1".
7. **Should a change that fits two stories be passed on without asking?** At 200 ms late, dropping
   the last sound of `SSS.....` is passed on as dropping the first.

## 2027-01-09, a second review, at c2585e2

The code is as it was for the review above, so its two bugs are still open. I looked where it didn't.
Cases are written in the same way.

### What I tried

- **Input and sound, in Chromium in real time:** a first touch, a long touch, two fingers, a pen, a
  held Enter, double clicks, keys after the focused button is disabled, P behind "Start afresh", a
  processor six times slower, and large audio buffers. I listened at Web Audio's output for the bug.
- **Saved state:** blocked storage, and going Back to a game after another tab has started afresh.
- **Eighteen whole games on the built page, with a stepped clock:** every pace and length, in time
  and 210 ms late, with misses, silent bars, pauses, practices and playbacks. The player knew only
  the sounds that were scheduled. Every verdict, the score, the panels and "Hear it all" agreed with
  her own record.
- **A turn by itself:** every change to every 3-beat pattern, at nine pairs of measured and real
  delay, with and without claps on the count and 50 ms of wobble. Also every pattern in 3 or 4 beats
  with one stray tap, at eleven times. The few misreadings were ties that README.md allows.
- **Looks:** screens from 320 to 950 wide, phones on their side, dark mode and forced colors.

### Bugs

**1. On a touch screen, her first tap on a pad is silent, and sounds at her next tap.** It's small,
and happens once on each visit that begins with a pad.

- Input: open the page on a phone (Chromium, with touch emulated at 390 by 664). It says "Turn your
  sound on, and try the pads below." Touch Stamp, lift the finger, and wait three seconds. Then touch
  Clap, or "Join the circle".
- Right: she hears a stamp, by the time that her finger lifts. README.md says that the pads work with
  a finger, and this tap is how the page tells her to check her sound. With a mouse or a key it
  sounds at once.
- Seen: nothing comes out for those three seconds, so her sound seems to be off. The stamp then comes
  out with her next touch, on top of the clap or as the game begins.

### For the owner to decide

1. **Should a first measure be taken at once, however far out it is?** README.md names this gap. If
   she misses her very first entry and plays the pattern a bar late, from 2560, it's caught and
   saved: "You play about 2560 ms late, and that's allowed for." When she then plays in time, she's
   answered at 5760, after five dead beats. A bar in time with two or more mistakes gets "That bar
   was yours", as if she hadn't played, so such a miss isn't recorded. By README.md that lasts until
   she has played the pattern exactly twice more. A player in time can get a wrong first measure too:
   repeating `C.C.C.` and landing on a clap at 1880 is saved as 626 ms late.
2. **Should the pulse hold on a device with a large audio buffer?** With Chromium's buffer forced to
   87 ms, Sprint's 500 ms beats were scheduled from 434 to 569 ms apart, and the children's sounds
   wobbled as much. At 10, 20 and 41 ms they were exact. I had no such device, so I don't count it
   as a bug, but "The pulse never stumbles" should be tried on a phone with wireless headphones.
3. **Should the catch that ends a practice show its marks?** The ticket says that the marks come with
   every verdict, in a practice too. After a catch at step 3 the buttons take the chalk's place at
   once, so she sees neither her marks nor the uncovered pattern.
4. **Should a practice fit a short phone?** With 375 by 553 to draw in, choosing an entry scrolls to
   the top, where only 23 of the pads' 112 pixels show, with no names. She has to scroll to play.
