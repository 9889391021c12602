# The Clapping Circle

This is a rhythm game for the browser, which trains your ear for small changes. A pattern of claps,
knee slaps and stamps goes round a ring of children, and each one changes one thing. When the fox
drops the handkerchief behind you, you repeat the newest version, and then offer a change of your
own. The page works out what you changed and passes it on, and the kinds of change that you miss
come back more often. It synthesizes every sound, and sends nothing anywhere.

## Playing a round

Run this in the project's folder, open http://127.0.0.1:8080, and turn your sound on.

    stet run --watch

You play on these keys, or on the three pads with a mouse or a finger.

| Clap | Knee slap | Stamp | Pause or carry on |
|-|-|-|-|
| J or F | K or D | L or S | P |

A pattern is one bar, and a **slot** is half a beat of it. Here a pattern is written with a letter
for each slot: C is a clap, K is a knee slap, S is a stamp, and a dot is a rest. So `S.C.K...` is a
stamp on beat 1, a clap on beat 2, a knee slap on beat 3, and nothing on beat 4.

The children choose their patterns at random, so yours may differ, but a round goes like this.

1. Choose "Join the circle". Mina plays `S.C.C...`, and it's chalked on the ground.
2. Theo changes one thing, and plays `S.C.K...`.
3. The page says "The handkerchief is behind you!", and counts "3, 2, 1". This is your **repeat**.
   Press L, J and K on the next three beats. The page says "You caught it!".
4. The page says "Now change one thing", and counts again. This is your **offer**. Press L, J, K and
   J on the four beats, which is `S.C.K.C.`. The page says "You added a clap on beat 4."
5. Ada goes on from your version.

`stet test --only README` plays just that round. A game has six handkerchiefs, and afterward you can
hear every version in order. Settings has the pace, the length of the bar, and whether the pattern
is shown. A slot lasts 400 ms at Stroll, 320 at Skip and 250 at Sprint.

## What is proved and what is only tested

The proofs start from a sound and a time. What surrounds them is only tested: that each key and pad
gives the right sound at the right time, that the clock ends each turn when it's due, that each
sound reaches the speaker once and in time, and all that's drawn, said or saved. The proofs say
nothing about a call that panics. Indexes and sums that weren't proved safe are checked at run time.

Below, your **measured delay** is how late the page has found you to play, and is 0 at first. A tap
is **collected** if it's kept to be judged. A **slip** is one allowed edit or one stray tap, once
your delay and any taps on the count are taken out. A **landing** is a tap just after your bar,
usually on the next "1".

### The brief's three rules

**Each child's pattern is exactly one allowed edit from the one before, in a bar of the same
length.** This is proved for every version in a game, including yours (`chain.stet`). It's also
proved that each child's turn to change makes one such edit (`game.stet`), and that she's given just
the newest version to play, at the game's pace (`cues.stet`). Playing a version back is only tested.

**Every tap is matched to at most one slot.** This is proved. So is that, once your delay is taken
out, each sound that's heard comes from a tap of that sound within half a slot of its place, and no
collected tap is left out unless it's over a slot before the bar (`hearing.stet`).

**A steady delay never counts as a change.** Say that you play the pattern with one steady delay,
each sound less than a quarter of a slot out, and no other tap except on the count. It's proved that
your repeat is caught and your offer counts as unchanged (`steady.stet`), in these cases:

- You leave the count alone, and are anywhere from two and three quarter slots early to so late that
  your first sound comes just under a beat after the bar's end.
- You tap along with the count, with any sound, and are anywhere from three quarters of a slot early
  to a slot and a quarter later than your measured delay.
- You keep to a delay that the page says is allowed for, however long it is.

Outside those cases the rule can fail, as "Where a delay still matters" explains. If your count is
so late that it falls in the bar, it's proved that only a tie with one change can stop the pattern
from being heard as itself, once all its taps are collected (`hearing.stet`). That such a count is
excused alike in each sound is only tested, with a count that's all one sound. That a real change is
recognized through a delay is only tested too.

### Beyond the brief

- **A sound in time is judged.** It's proved that every tap is collected from a slot before the bar
  until the page stops listening, unless it repeats a sound within 60 ms. Within those limits, a
  sound that's in its slot, by the clock or at your measured delay, is always collected and is never
  a landing (`turn.stet`).
- **Your turn ends with your bar.** It's proved that the page listens to the end of the last slot,
  by the clock and at your measured delay, that your turn ends on the next beat after it stops, and
  that a later tap isn't judged (`turn.stet`). A longer wait is proved only in the steady cases
  above. That a bar in time is answered on the next "1" is only tested.
- **A landing leaves what's heard as it was, or else makes it the pattern.** This is proved of any
  tap after the last slot of a bar that's within a slip of the pattern, and so is that no other tap
  is a landing (`turn.stet`). Which taps complete the pattern, this bar's own delay, and when the
  verdict then comes are only tested.
- **Verdicts follow from what was heard.** It's proved when a repeat is a catch, a slip or a miss,
  when an offer is accepted, and that what was heard is what's passed on and recorded
  (`verdict.stet`, `game.stet`, `chain.stet`).
- **One odd bar can't move your delay far, unless it's the first.** It's proved which measures are
  taken, that only the pattern is measured, and that each turn allows for the result (`delay.stet`,
  `game.stet`). That a bar is measured when it should be, the value, and forgetting it are only
  tested.
- **The changes that you miss come back.** It's proved that the last six tries are kept, that each
  missed kind is in the draw, that more misses give more chances, and that six at one kind alone
  give it at least two in three (`memory.stet`). That the children use the draw, make room and keep
  their limits is only tested. So is that two rounds in three then test that kind, over many games,
  at any bar length and whatever you offer.
- **You practice just what you missed.** It's proved which rounds make an entry and what's in it,
  that its versions are one edit apart, and that the list keeps its order and limit, with no repeats
  (`misses.stet`). Leaving out a damaged entry, starting the one that you chose and taking it off
  are only tested.
- **A practice is judged as a repeat is.** This is proved, with its steps, their paces, what the
  child is given to play, and when it waits or ends (`practice.stet`, `cues.stet`). So is that a
  steady bar is caught once its taps are collected, with the limits above on being early and on the
  count. That it collects them all, and changes nothing but the list, is only tested.
- **Step 3 gives nothing away.** It's proved that the chalk is blank until your verdict, and
  otherwise shows the right version with just the change marked (`board.stet`). The captions, the
  child, the panels and the labels for a screen reader are only tested.
- **The pulse never stumbles.** It's proved that every turn lasts whole beats, and that the next
  begins as it ends, unless the circle pauses or waits (`turn.stet`, `game.stet`, `practice.stet`).
  That sounds keep their spacing to within 5 ms, though all may be late, is only tested, with audio
  buffers of 3 to 171 ms (`test/pulse.py`, `slow/buffers.py`).
- **The order of a game's turns and the pauses are only tested,** apart from a proof that the page
  listens for a lost focus and a hidden tab (`clock.stet`).

The scripts in `test/` listen to Web Audio's output, but no test can say how it sounds. Stet's pages
are experimental, and this one has only been tried in Chromium, with touch emulated and without real
headphones.

## The rules, by subject

### The circle

- A change adds, removes, shifts or swaps one sound. A shift moves it into the empty slot beside it,
  and not round the end of the bar. A swap puts a different sound in the same slot.
- The children keep at least three sounds in the bar, fill no more than one slot over half of it,
  and don't undo the last change.
- Children find the handkerchief too, and repeat the pattern before they change it. A child also
  plays it again after a pause, a miss or a refused offer. Those aren't new versions.
- You only play when you have the handkerchief. Afterward the ring goes on from where it was.
- An offer has to be one change, with no stray taps. Any other gets one more try.
- The kind of change that you have to catch is drawn by lot, going by your last six tries at each
  kind. If the bar has no room for a kind that you've missed, and it's drawn, one or two more
  children play first, to make room.
- A repeat is a miss if it has the newest change wrong, or more than one slip. One slip elsewhere
  loses the handkerchief, but doesn't count for or against that kind.

### How your taps are read

These rules, and those on your delay and the end of your turn, hold in a practice too.

- Your taps are read with each delay that puts one of them squarely on a slot. The reading with the
  fewest changes wins, and a tie goes to the one nearest your measured delay. So moving every sound
  by the same amount is never a change, if the page is listening for them all. Delays in between
  aren't tried, so a sound that's well out of step with the rest is a shift, even if some such delay
  would squeeze them all into their old slots.
- The page listens from a slot before the bar. A tap that's over a slot before your bar, allowing
  for your delay, belongs to the count and is ignored. If it would be in the bar at your measured
  delay, it's ignored only when the rest are just the pattern, and that reading ranks as one change.
- If all your taps since the count's "3" are just the pattern, at most a beat and a half early by
  the clock, it's the pattern. One tap that's no earlier than that is enough. If that takes a tap
  from before the page listens, you're told that you came in early. So against `C.C.C...`, a clap on
  the "1" and two more are no change, even if you meant to drop the last.
- Any other tap in your turn that's outside the bar's slots and isn't a landing spoils that try, and
  so does a second tap in a slot. The same sound twice within 60 ms is one tap.

### Your delay

There's no measuring bar. Your delay is measured each time that you play just the pattern in a game,
unless you came in early. The first measure is taken at once. After that, one that's over a slot
from your measured delay is taken only if it's within half a slot of the measure before it. The page
says that your delay is allowed for, unless you're over three quarters of a slot early, when it
warns you instead.

#### Where a delay still matters

- **A wrong first measure lasts until you have played the pattern twice more.** A false start and
  then the exact pattern looks the same as a late tap on the count, so it can be caught, and
  measured a beat late. If you play your first pattern a whole bar late, a bar in time is then
  answered five beats late, and one with two mistakes can be taken for silence, so that the miss
  isn't recorded.
- **If you tap the count, some taps fit two stories.** Against `C.C.C...`, four even claps are an
  added clap, or a clap on the count and no change, a beat later. If the first is in the bar at your
  measured delay, the story nearer to that delay wins. Three even claps that are collected are
  always no change, even if the first was on the count and you meant to drop the last. If the page
  was listening for that clap, the bar is also measured a beat too early. So is `C.C.C.C.` when a
  late clap on the count makes it the whole pattern before your last clap. The same goes for stamps
  or knee slaps, after a count of the same sound.
- **If you tap the count a slot and a half later than measured,** its last tap falls in the bar. The
  pattern itself is still recognized, which measures your delay. Until that measure is taken, a real
  change is refused, or misread if the count and the start of your bar make another change. Excusing
  that tap would let two changes pass for one. Such a count with nothing after it is a miss, and not
  a silent bar. If you're also nearly three slots late (690 ms at Sprint), your turn may end before
  a sound in the bar's last slots.
- **If you're more than a slot early,** a sound in the first slot comes before the page listens, so
  a real change can be misread. So can the pattern itself, if you also tapped on the count, or are
  over a beat and a half early.
- **If you're half a slot or more from your measured delay,** a change that fits two stories can be
  misread. If you're late, dropping the last sound of `SSS...` is heard as dropping the first.
- **A late change can be cut short.** If you're later than measured, and the start of your bar is
  one change in time, your turn ends with the bar and the rest is a landing. Against `K.K.K.`,
  `K.K.S.` played a beat late is heard as dropping the first sound.

### The end of your turn

Your turn ends with your bar, rests and all. Your last slot ends half a slot after it's due: by the
clock, at your measured delay or at the delay that this bar is heard with, whichever is latest. The
verdict comes on the next beat, which is the next "1" if you play in time. Playing early never
brings it forward, and playing 200 ms late at Skip leaves a dead beat. Its caption and marks come on
that beat, and its bells begin half a beat later. Once the page stops listening, a tap makes its
sound, and isn't judged.

- **If you may not have finished, the page waits for your next sound,** until that's half a slot
  overdue. It does so when your taps are the start of the pattern, played late, with or without a
  late tap on the count. So a few changes in time are answered a beat or two later than the rest,
  such as `..C.C.C.` against `C.C.C.C.`, and `K.K.K.` against `K.K.C.`. If your taps aren't yet
  within a slip of the whole pattern, it also waits if they could start a late bar with one slip.
- **If you haven't played, or have only tapped the count,** the circle stops a beat after the bar's
  end, or later if your measured delay is long, and waits for you. Nothing is counted.

#### Landing on the next "1"

If your bar is within a slip of the pattern when its last slot ends, any later tap is a landing. It
isn't judged, and plays no part in measuring your delay. It never brings the verdict forward, and
puts it off only while it may be part of the pattern, played late. After a bar that's further out, a
tap is judged until your turn ends.

If your bar wasn't the pattern, and the later taps do complete the pattern played late, with or
without the count, it's the pattern. The count is then any taps up to half a slot after its last
beat. That late bar has its own last slot, and a tap before that ends is judged.

- **A landing that completes the pattern undoes your change.** Against `K.K.K.`, if you drop or swap
  the first sound and land on a knee slap, it's the same pattern, and it's measured as a beat late.
- **A landing that's over half a slot early is in your last slot,** and is judged. If you play or
  were measured late, your last slot ends late too, so landing by the clock may be too soon.

### Practice

Each miss in a game goes into "To practice", with its two versions, the child and the game's pace.
The list has the newest eight, and isn't shown while it's empty. If you miss the same two versions
again, that entry moves to the top, with the newer child and pace.

Choose an entry whenever no game is playing, or "Practice" at the end of a game for the top one. In
each try the child plays the version before and the version after, and then you're counted in to
play the version after. It's judged as a repeat is, and the settings don't apply.

| Step | Pace | Chalk |
|-|-|-|
| 1 | The slots are half as long again. | It's shown, with the change marked. |
| 2 | It's the entry's own. | It's shown, with the change marked. |
| 3 | It's the entry's own. | It's covered until your verdict. |

- A catch goes up a step, a slip stays, and a miss goes down one. A catch at step 3 takes the entry
  off the list and ends the practice, and "Next one" takes the top one that's left. That catch shows
  no marks and doesn't uncover the pattern, since the buttons take the chalk's place at once.
- Until your verdict at step 3, the child keeps still, and every entry in both lists is covered, in
  a pause too. "Your ear" is still shown, since it's about no one change.
- A practice pauses and waits as a game does. "Carry on" starts that try over, or begins the next if
  you've had your verdict. During a pause you can hear a game's versions, unless they're covered.
- A practice ends if you choose "Stop practicing", another entry or "Start afresh", or if another
  tab takes its entry off the list. It changes nothing but the list, so a paused game is still there
  afterward.

### Pausing, and what's saved

- The game pauses when you leave the window, or the page stalls for over a second. A shorter stall
  can delay a tick or a bell, but not a child's pattern.
- Pausing in your own bar costs nothing, so it can dodge a miss.
- The browser keeps your settings, your last six tries at each kind, your measured delay, your last
  measure and the list to practice. "Start afresh" forgets all but the settings. A damaged entry in
  the list is left out, and the rest are kept.
- A game and its versions are lost on a reload, "Start over" or "Play again", without a warning. A
  practice is lost on a reload too.

### Keys, sound and small screens

- The keys go by their letter, with or without Shift. One that types a letter of another alphabet
  goes by its place on a US keyboard.
- A browser won't play until a finger has lifted, so your first touch sounds then, and later ones as
  they land. Until the sound has started, taps within a quarter of a second of each other are heard
  together, as when two fingers land. An older one, or one that the browser won't let sound, is
  dropped.
- A sound that's due before the audio device has started is left out. If the device drops out, or
  its clock drifts by more than about two buffers and 30 ms, one beat is uneven as the page catches
  up.
- On a phone that's too short for them all, the pads get lower, then the space round the chalk, and
  then the ring gets smaller. In a low, wide window only the ring does. That the caption, the ring,
  the chalk and the pads are in view together is tested from 320 by 454 up.

## The code

    stet test --scripts
    stet prove
    stet build && SITE=site/tmp/site slow/buffers.py    # listens in real time, for 90 s

The page is written in Stet. It's all in `site/src`, with each file's tests and styles beside it.

| Part | Files |
|-|-|
| The pattern and the children | `pattern`, `chain`, `neighbors`, `memory`, `players` |
| Reading your taps | `attempt`, `hearing`, `landing`, `following`, `delay`, `verdict` |
| The order of play | `turn`, `game`, `misses`, `practice`, `settings` |
| The proof about delay, which the page doesn't run | `steady` |
| What to show and play | `activity`, `board`, `scene`, `story`, `words`, `cues`, `synth` |
| State and time | `session`, `saved`, `clock`, `timing`, `schedule` |
| Audio | `speaker`, `output`, `audio_clock`, `first_taps` |
| Views | `app`, `stage`, `yard`, `figure`, `chalk`, `glyph`, `pads`, `progress`, `trail`, `guide`, `options` |
| What the tests share | `fixtures.tests` for the rules, and `helpers.tests` for the page |

Spec functions, claims and the tests' plain models may look like copies of the code. Keep them apart
from it, so that one mistake can't change both.

The page uses Stet's look, icons, dialogs and shortcuts. It leaves out `extra/data_table`, since the
four lines of "Your ear" and the two lists of versions have no columns to head, sort or filter.
