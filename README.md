# The Clapping Circle

A rhythm game for the browser. A pattern of claps, knee slaps and stamps goes round a ring of
children, and each one adds, removes, shifts or swaps one sound. When the fox drops the handkerchief
behind you, repeat the newest version, and then play it again with a change of your own. The page
works out what you changed and passes it on, and the kinds of change that you miss come back more
often. A game has six handkerchiefs, and afterward you can hear every version in order.

| Clap | Knees | Stamp | Pause |
|-|-|-|-|
| J or F | K or D | L or S | P |

The pads work with a mouse or a finger. Settings has the pace, the length of the bar, and whether the
pattern is shown. The page synthesizes every sound, and sends nothing anywhere.

    stet run --watch    # serves it at http://127.0.0.1:8080
    stet test
    stet prove

It's written in Stet, whose pages are experimental. It has only been tried in Chromium.

## The rules that it keeps

**Each child's pattern is exactly one allowed edit from the one before, in a bar of the same
length.** This is proved for every version in a game, including yours (`chain.stet`), and so is that
each child's turn to change makes one such edit (`game.stet`). That she's then heard and seen to play
that version is only tested.

**Every tap is matched to at most one slot.** This is proved, as is that each sound that's heard
comes from a tap of that sound within half a slot of its place (`hearing.stet`).

**A steady delay never counts as a change.** It's proved that if the taps collected in your turn are
the pattern, late by any one amount and each less than a quarter of a slot out, your repeat is caught
and your offer counts as unchanged (`game.stet`). It's also proved that your turn lasts a whole bar
from your first tap (`turn.stet`). Collecting the taps from the keys and pads is only tested, and so
is that a real change is recognized through a delay.

**What's passed on is what you were heard to play.** It's proved that an offer is accepted just when
it's heard as one edit with no stray taps, and that the change that's found leads to what was heard
(`verdict.stet`). Handing that change to the ring, and the words for it, are only tested.

**The changes that you miss come back.** It's proved that a kind with more recent misses has more
slips in the hat that the kinds are drawn from, and that no possible kind is left out
(`memory.stet`). Recording your misses from the page, and the draw itself, are only tested.

Tests check the sounds' shape, pitch and timing. No test can say how they sound.

## Where the brief was silent

- A shift moves a sound half a beat, into an empty slot, and not round the end of the bar. A swap
  puts a different sound in the same slot.
- Children find the handkerchief too. Like you, they repeat the pattern before they change it. A
  child also plays it again after a pause, a miss or a refused offer. Those aren't new versions.
- You only play when you have the handkerchief. Afterward the ring goes on from where it was.
- The children keep at least three sounds in the bar, fill no more than one slot over half of it, and
  don't undo the last change.
- Your taps are read with each delay that puts one of them squarely on a slot, and of those readings
  the one with the fewest changes wins. So moving every sound by the same amount is never a change.
  Delays in between aren't tried, so a sound that's well out of step with the rest is a shift, even
  if some such delay would squeeze them all into their old slots. If two readings tie, the one
  nearest your last measured delay wins.
- The page listens from half a beat before your bar. If you haven't begun a beat after its end, the
  game waits, and nothing is counted. It also pauses when you leave the window.
- A second tap in a slot, or one outside the bar, spoils that try. The same sound twice within 60 ms
  is one tap.
- An offer with no change, or with more than one, gets one more try.
- Your last six tries at each kind are kept in the browser. A repeat that has the change right and
  something else wrong loses the handkerchief, but doesn't count for or against that kind.

## The code

It's all in `site/src`, with each file's tests and styles beside it.

| Part | Files |
|-|-|
| The rules | `pattern`, `chain`, `neighbors`, `memory`, `hearing`, `verdict`, `turn`, `game`, `players`, `settings` |
| What to show and play | `board`, `scene`, `story`, `words`, `cues`, `synth` |
| State, the clock and audio | `session`, `speaker` |
| Views | `app`, `stage`, `yard`, `figure`, `chalk`, `glyph`, `pads`, `progress`, `trail`, `guide`, `options` |

The page uses Stet's look, icons, dialogs and shortcuts. It leaves out `extra/data_table`, since the
four lines of "Your ear" and the list of versions have no columns to head, sort or filter.
