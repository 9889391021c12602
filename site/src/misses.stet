// The changes that got past her, which she can go back to and practice.
import json { Json }
import ./game { Game, Round }
import ./pattern { Change, Pattern, are_one_edit_apart, change_between }
import ./players { Player }
import ./settings { Bar, Pace }

const most_misses = 8

pub data Miss is Json { before: Pattern, after: Pattern, child: Player, pace: Pace }
  where change_between(before, after) is not none and bar_of(after) is not none

fn bar_of(pattern: Pattern) -> Bar? { Bar.all.first_where(bar => bar.slots == pattern.size) }

pub fn Miss.bar(self) -> Bar {
  claim result.slots == @before.size and result.slots == @after.size

  bar_of(@after) else panic("no bar is that long")
}

pub fn Miss.change(self) -> Change {
  // This holds of every miss, whether it's from a game or from the browser's storage.
  claim are_one_edit_apart(@before, @after)
  claim result.fits(@before) and result.applied_to(@before) == @after

  change_between(@before, @after) else panic("the versions aren't one edit apart")
}

fn Miss.has_versions_of(self, other: Miss) -> Bool {
  @before == other.before and @after == other.after
}

// What got past her in this round, if anything did.
pub fn miss_in(game: Game, round: Round) -> Miss? {
  require 0 <= round.link < game.chain.links.size
  claim (result is not none) == (round.verdict == :missed)
  claim if result is some(miss) {
    versions = [game.chain.opening] + game.chain.links.map(link => link.pattern)
    miss.before == versions[round.link]
      and miss.after == versions[round.link + 1]
      and miss.child == game.chain.links[round.link].author
      and miss.pace == game.turn.pace
  }

  if round.verdict != :missed { return none }
  link = game.chain.links[round.link]
  before = game.chain.before(round.link)
  Miss { before, after: link.pattern, child: link.author, pace: game.turn.pace }
}

// The newest is first.
pub type Misses { pub readonly entries: List<Miss> }
  claim @entries.size <= 8
  // No two have the same versions.
  // allow(slow-guard): there are at most eight.
  claim every a in 0..@entries.size {
    every b in 0..a { not @entries[a].has_versions_of(@entries[b]) }
  }

pub Misses is Json

pub fn Misses.new() -> Misses {
  claim result.entries.is_empty()

  Misses { entries: [] }
}

pub fn Misses.has(self, miss: Miss) -> Bool { @entries.any(it => it.has_versions_of(miss)) }

pub fn Misses.add(edit self, miss: Miss) {
  // It goes on top, in place of any with the same versions. The rest keep their order, and only a
  // ninth is dropped.
  spec others = (old @entries).filter(it => it.before != miss.before or it.after != miss.after)
  claim @entries == [miss] + others[..min(others.size, 7)]

  @remove(miss)
  @entries.truncate(most_misses - 1)
  @entries.insert(0, miss)
}

pub fn Misses.remove(edit self, miss: Miss) {
  claim @entries == (old @entries).filter(it => it.before != miss.before or it.after != miss.after)

  @entries.retain(it => not it.has_versions_of(miss))
}

data Unread is Json { entries: List<json.RawJson> }

// Each entry is read by itself, so that a damaged one doesn't cost her the rest.
pub fn read_misses(saved: Str) -> Misses? {
  unread = try json.try_decode<Unread>(saved)
  var misses = Misses()
  for entry in reverse unread.entries {
    if json.try_decode<Miss>(entry.text()) is some(miss) and miss.child != :you { misses.add(miss) }
  }

  misses
}
