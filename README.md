# The Clapping Circle

A rhythm game for the browser. A pattern of claps, knee slaps and stamps goes round a ring of
children, and each one adds, removes, shifts or swaps one sound. When the fox drops the handkerchief
behind you, repeat the newest version, and then play it again with a change of your own. The page
works out what you changed and passes it on, and the kinds of change that you miss come back more
often. A game has six handkerchiefs, and afterward you can hear every version in order.

| Clap | Knees | Stamp | Pause |
|-|-|-|-|
| J or F | K or D | L or S | P |

The keys go by their letter, with or without Shift. One that types a letter of another alphabet goes
by its place on a US keyboard.

The pads work with a mouse or a finger. A browser won't play until a finger has lifted, so your
first touch sounds then, and later ones as they land. A tap that the browser won't let sound is
dropped. Settings has the pace, the length of the bar, and whether the pattern is shown. The page
synthesizes every sound, and sends nothing anywhere.

    stet run --watch    # serves it at http://127.0.0.1:8080
    stet test --scripts
    stet build && SITE=site/tmp/site slow/buffers.py    # listens in real time, for 90 s
    stet prove

It's written in Stet, whose pages are experimental. It has only been tried in Chromium.

## When your turn ends

Your turn ends with your bar, rests and all, in a repeat, an offer or a practice. If you play in
time, the verdict comes on the next "1". A tap from then on makes its sound, and isn't judged.

- **If you play late, your bar ends late.** It lasts until half a slot after its last slot is due,
  both at your measured delay and at the delay that this bar is heard with. Later taps aren't
  judged, and the verdict comes on the next beat, so at Skip, being 200 ms late leaves a dead beat.
  Playing early never brings it forward.
- **If you may not have finished, the page waits for your next sound,** until that's half a slot
  overdue, since a delay must never count as a change. It does so when your taps are the start of
  the pattern, played late, with or without a late tap on the count, of any sound. So against
  `C.C.C.C.`, dropping the first clap is answered a beat later than other changes, and so is
  `K.K.K.` against `K.K.C.`. A few changes wait two beats. If your taps aren't yet within a slip of the whole pattern, it also
  waits if they could start a late bar with one slip.
- **If you haven't played, or have only tapped the count,** the circle waits a beat after the bar's
  end, or later if your measured delay is long. Nothing is counted.

### Landing on the next "1"

Your last slot ends half a slot after it's due: by the clock, at your measured delay or at this
bar's delay, whichever is latest. If your bar until then is the pattern, or one slip or change from
it, any later tap is a landing. It makes its sound, isn't judged, and plays no part in measuring
your delay. That's so in a repeat, an offer and a practice.

There's one exception. If your bar wasn't the pattern, and the later taps complete the pattern
played late, with or without the count, it's the pattern. The count is then any taps up to half a
slot after its last beat. That late bar has its own last slot, and a tap before that ends is judged.

The taps can't always say what you meant, so the rule has limits.

- **A landing that completes the pattern undoes your change.** Against `K.K.K.`, if you drop or swap
  the first sound and land on a knee slap, it's the same pattern, and it's measured as a beat late.
- **A landing that's over half a slot early is in your last slot,** and is judged. If you play or
  were measured late, your last slot ends late too, so landing by the clock may be too soon.
- **After a bar that's more than one slip out,** a tap is judged until your turn ends.
- **A late change can be cut short.** If you're later than measured, and the start of your bar is
  one change in time, the rest is a landing. Against `K.K.K.`, `K.K.S.` played a beat late is heard
  as dropping the first sound.

A landing never brings the verdict forward. It puts it off only if it may be part of the late
pattern, and the page then waits for your next sound.

## Practice

Each miss in a game goes into "To practice", with its two versions, the child and the game's pace.
A slip doesn't. The list has the newest eight and is kept in the browser. If you miss the same two
versions again, that entry moves to the top, with the newer child and pace.

Choose an entry whenever no game is playing, or "Practice" at the end of a game for the top one. In
each try the child plays the version before and the version after, and then you're counted in to
play the version after. It's judged as a repeat is in a game.

| Step | Pace | Chalk |
|-|-|-|
| 1 | Slow, with slots half as long again | Shown, with the change marked |
| 2 | The entry's | The same |
| 3 | The entry's | Covered until your verdict, and so are both lists |

A catch goes up a step, a slip stays, and a miss goes down one. A catch at step 3 takes the entry
off the list and ends the practice, and "Next one" takes the top one that's left.

A practice pauses and waits as a game does, and carrying on starts that try over. "Stop practicing"
leaves it, and so does choosing another entry. The settings don't apply to it. It changes nothing
but the list, so a paused game is still there afterward. "Start afresh" empties the list and ends
any practice.

## The rules that it keeps

A slot is half a beat: 400 ms at Stroll, 320 at Skip and 250 at Sprint. Your measured delay is how
late the page has found you to play, and is 0 at first. A tap is collected if it's kept to be judged.

The proofs are about the rules, and start from a sound and a time. What surrounds them is only
tested: that each key and pad gives the right sound at the right time, that the page's clock ends
each turn when it's due, that each sound reaches the speaker once and in time, and all that's drawn,
said or saved.

**Each child's pattern is exactly one allowed edit from the one before, in a bar of the same
length.** This is proved for every version in a game, including yours (`chain.stet`), and so is that
each child's turn to change makes one such edit (`game.stet`). It's proved that a child is given just
the newest version to play, at the game's pace (`cues.stet`). Playing a version back is only tested.

**Every tap is matched to at most one slot.** This is proved. So is that, once your delay is taken
out, each sound that's heard comes from a tap of that sound within half a slot of its place, and no
collected tap is left out unless it's over a slot before the bar (`hearing.stet`).

**A steady delay never counts as a change.** Say that you play the pattern with one steady delay,
each sound less than a quarter of a slot out, and no other tap except on the count. It's proved that
your repeat is caught and your offer counts as unchanged (`steady.stet`), in these cases:

- You leave the count alone, and are anywhere from two and three quarter slots early to so late that
  your first sound comes just under a beat after the bar's end.
- You tap along with the count, and are anywhere from three quarters of a slot early to a slot and a
  quarter later than your measured delay.
- You keep to a delay that the page says is allowed for, however long it is. If you're over three
  quarters of a slot early, the page warns you instead.

Outside those cases the rule isn't proved, and can fail: see "Where a delay still matters". That a
real change is recognized through a delay is only tested.

**Whichever sound you tap the count with, your delay is excused alike.** The proof above covers any
sound. If you're so late that the count falls in the bar, it's only tested, with a count that's all
one sound.

**A sound that you play in time is always judged, even in the last slot.** It's proved that any
sound within half a slot of its place, by the clock or at your measured delay, is collected and isn't
taken for a landing, whatever you played before it. So is that every tap is collected from a slot
before the bar until the page stops listening. The exceptions are a sound that's earlier than that,
and the same sound twice within 60 ms (`turn.stet`).

**A landing never spoils your bar, within the limits above.** It's proved that if your bar is within
a slip of the pattern, a tap after its last slot either leaves what's heard just as it was, or turns
a bar that wasn't the pattern into the pattern. So is that no other tap is taken for a landing
(`turn.stet`). Just which taps complete the pattern, the value of this bar's delay, and when the
verdict then comes are only tested.

**Your turn ends with your bar.** It's proved that the page listens to the end of the last slot, by
the clock and at your measured delay, that your turn ends on the first beat after it stops, and that
a later tap isn't judged (`turn.stet`). If you're later than measured, it's only proved to wait for
you in the steady cases above, so another late bar can be cut short. That a bar in time is answered
on the next "1" is only tested.

**The pulse never stumbles.** It's proved that every turn lasts a whole number of beats, and that
the next begins as it ends, unless the circle pauses or waits (`turn.stet`, `game.stet`,
`practice.stet`). That the pulse you hear is even is only tested: the beats and the children's sounds
keep their spacing to within 5 ms, though they may all be late by one steady amount. That has been
tried in Chromium with audio buffers of 10, 44, 87 and 171 ms (`slow/buffers.py`), and with made-up
devices from 3 to 171 ms (`test/pulse.py`), but not with real headphones. A sound that's due before
the device has started is left out. If the device drops out, or its clock drifts by more than about
two buffers and 30 ms, one beat is uneven as the page catches up.

**One odd bar can't move your delay far, unless it's the first to be measured.** It's proved that
your first measure is taken at once, and that a later one that's over a slot from your measured delay
is taken just when it's within half a slot of the measure before it (`delay.stet`). It's also proved
that only a bar that was heard as the pattern is measured, and that each turn allows for your
measured delay (`game.stet`). That a bar is measured when it should be, the measure's value and
forgetting it are only tested.

**What's passed on is what you were heard to play.** It's proved that an offer is accepted just when
it's heard as one edit with no stray taps, that the ring goes on from what was heard, and that the
change that's recorded is the one that was heard (`game.stet`, `chain.stet`).

**You're told that the change was right only when you were one slip from the pattern.** A slip is
one allowed edit or one stray tap, once your delay and any taps on the count are taken out. This is
proved of the verdict on what was heard (`verdict.stet`).

**The changes that you miss come back.** It's proved that a repeat is a miss just when it's heard
with the newest change wrong or with more than one slip (`verdict.stet`), and that recording a try
keeps the last six. The kind of change that you have to catch is drawn by lot. It's proved that each
kind that you've missed is in that draw, that one with more recent misses has more chances, and that
six misses at one kind alone give it at least two chances in three (`memory.stet`). That the last
child uses that draw, and that the children make room and keep their limits, are only tested. So is
the outcome: with those six misses, at least two rounds in three test that kind, over many games, at
every bar length and whatever you offer.

**What you practice is just what you missed.** It's proved that a round makes an entry just when
it's a miss, with that round's two versions, its child and the game's pace, and that every entry's
versions are one allowed edit apart. So are the list's order, its limit of eight, and that no two
entries have the same versions (`misses.stet`). It's proved that a practice keeps its entry, and that
the child is given just the version before and then the version after to play (`practice.stet`,
`cues.stet`). Leaving out a damaged entry, starting the entry that you chose and taking it off at the
end are only tested.

**A practice is judged as a repeat is, and a steady delay is no change at any step.** It's proved
that your taps are heard and judged by the game's own rules, at the pace of that try, and that a
steady bar is caught once its taps are collected, with the same limits on being early and on tapping
the count. That a practice collects all of a steady bar's taps is only tested. The steps, the order
of a try, each step's pace, and when a practice waits or ends are proved (`practice.stet`).

**Practicing changes nothing but the list.** This is only tested, by playing one game with and
without a practice in the middle, and comparing the panels and what's saved.

**Step 3 gives nothing away.** It's proved that the chalk's squares are blank until your verdict, and
otherwise hold the right version with just the change marked (`board.stet`). That the captions, the
child, the panels and their labels for a screen reader give nothing away is only tested.

The order of a game's turns and the pauses are only tested, apart from a proof that the page
listens for both a lost focus and a hidden tab (`session.stet`). The proofs say nothing about a call
that panics. Indexes and sums that weren't proved safe are checked at run time.

Tests check the sounds' shape, pitch and timing as far as the speaker. `test/listen.py` records the
built page in Chromium, and checks when each sound comes out of Web Audio and that a pause silences
the rest. `test/touch.py` listens there to each way of making a first tap, with touch emulated. No
test can say how they sound.

### Where a delay still matters

The first three need you to tap along with the count.

- **Some taps fit two stories.** Against `C.C.C...`, four even claps are an added clap, or a clap on
  the count and no change, a beat later. If the first is in the bar at your measured delay, the
  story nearer to that delay wins. It's proved that only a tie with one change can stop the pattern
  from being heard as itself, once all its taps are collected (`hearing.stet`). Three even claps
  that are collected are always no change, even if the first was on the count and you meant to drop
  the last. If your turn was listening for that clap, the bar is also measured a beat too early. So
  is `C.C.C.C.` when a late clap on the count makes it the whole pattern before your last clap. The
  same goes for stamps or knee slaps, after a count of the same sound.
- **If you're a slot and a half later than measured,** your last tap on the count falls in the bar.
  The pattern itself is still recognized, which measures your delay. Until that's taken, which needs
  two such bars unless it's your first, a real change is refused, or misread if the count and the
  start of your bar make another change. Excusing that tap would let two changes pass for one.
  Tapping such a late count and nothing else is a miss, and not a silent bar.
- **If you're also nearly three slots late** (690 ms at Sprint), your turn may end before a sound in
  the bar's last slots.
- **If you're more than a slot early,** a sound in the first slot comes before the page listens, so a
  real change can be misread. So can the pattern itself, if you also tapped on the count, or are over
  a beat and a half early.
- **If you're half a slot or more from your measured delay,** a change that fits two stories can be
  misread. If you're late, dropping the last sound of `SSS...` is heard as dropping the first. Your
  turn also ends with the bar if your taps so far are one change in time, even if they were the
  start of another, played late.

## Where the brief was silent

- A shift moves a sound half a beat, into an empty slot, and not round the end of the bar. A swap
  puts a different sound in the same slot.
- Children find the handkerchief too. Like you, they repeat the pattern before they change it. A
  child also plays it again after a pause, a miss or a refused offer. Those aren't new versions.
- You only play when you have the handkerchief. Afterward the ring goes on from where it was.
- The children keep at least three sounds in the bar, fill no more than one slot over half of it,
  and don't undo the last change. If that leaves no room for a kind that you've missed, and it's
  drawn, one or two more children play first, to make room.
- Your taps are read with each delay that puts one of them squarely on a slot, and of those readings
  the one with the fewest changes wins. So moving every sound by the same amount is never a change,
  if the page is listening for them all. Delays in between aren't tried, so a sound that's well out
  of step with the rest is a shift, even if some such delay would squeeze them all into their old
  slots. If two readings tie, the one nearest your measured delay wins.
- If all your taps since the count's "3" are just the pattern, and it's at most a beat and a half
  before the bar, it's the pattern. That's by the clock, whatever your delay, and one tap that's no
  earlier than that is enough. If it took a tap from before the page listens, you're told that you
  came in early, and your delay isn't measured. So against `C.C.C...`, a clap on the "1" and two more
  are no change, even if you meant to drop the last.
- For any other bar, the page listens from half a beat before it.
- The game pauses when you leave the window, or the page stalls for over a second. A shorter stall
  can delay a tick or a bell, but not a child's pattern.
- Until the sound has started, taps within a quarter of a second of each other are heard together,
  as when two fingers land. An older one is dropped by the next press.
- Pausing in your own bar costs nothing, so it can dodge a miss.
- A tap that's over half a beat before your bar, allowing for your delay, belongs to the count and
  is ignored. If it would be in the bar at your measured delay, it's ignored only when the rest are
  just the pattern, and that reading ranks as one change.
- Any other tap in your turn that's outside the bar's slots and isn't a landing, or a second tap in
  a slot, spoils that try. The same sound twice within 60 ms is one tap.
- A verdict's caption and marks come on its beat, and its bells begin half a beat later.
- There's no measuring bar. Your delay is measured each time that you play just the pattern, unless
  you came in early. The delay in use and your last measure are kept in the browser, between games
  and visits, until you choose "Start afresh".
- A false start and then the exact pattern, a beat late, can be caught, since it looks the same as a
  late tap on the count. If that's your first measure, your delay is a beat out until you have played
  the pattern twice more.
- Your first measure is taken however far out it is. If you play your first pattern a whole bar late,
  then until you have played the pattern twice more, a bar in time is answered five beats late, and
  one with two mistakes can be taken for silence, so that the miss isn't recorded.
- The catch that ends a practice shows no marks and doesn't uncover the pattern, since the buttons
  take the chalk's place at once.
- A game and its versions are lost on a reload, Start over or Play again, without a warning.
- An offer with no change, or with more than one, gets one more try.
- Your last six tries at each kind are kept in the browser. A repeat that has the change right and
  one slip elsewhere loses the handkerchief, but doesn't count for or against that kind.
- At step 3 the child keeps still, since her hands and feet would show the version. Every entry in
  both lists is covered, in a pause too. "Your ear" stays, since it's about no one change.
- If you pause a practice after your verdict, the verdict stands, and "Carry on" begins the next try.
- A game's versions can be heard while a practice is paused, unless they're covered.
- On a phone that's too short for them all, the pads get lower, then the space round the chalk, and
  then the ring gets smaller. In a low, wide window it's the ring alone. That the caption, the ring,
  the chalk and the pads are in view together is tested from 320 by 454 up.
- "To practice" isn't shown while it's empty. A damaged entry is left out, and the rest are kept.
- A practice ends if another tab takes its entry off the list, and it's lost on a reload.

## The code

It's all in `site/src`, with each file's tests and styles beside it.

| Part | Files |
|-|-|
| The rules | `pattern`, `chain`, `neighbors`, `memory`, `hearing`, `following`, `delay`, `verdict`, `turn`, `game`, `misses`, `practice`, `players`, `settings` |
| The proof about delay, which the page doesn't run | `steady` |
| What to show and play | `board`, `scene`, `story`, `words`, `cues`, `synth` |
| State, the clock and audio | `session`, `timing`, `speaker` |
| Views | `app`, `stage`, `yard`, `figure`, `chalk`, `glyph`, `pads`, `progress`, `trail`, `guide`, `options` |

The page uses Stet's look, icons, dialogs and shortcuts. It leaves out `extra/data_table`, since the
four lines of "Your ear" and the two lists of versions have no columns to head, sort or filter.
