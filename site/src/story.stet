// The versions that she may look back on, and a playing of them one after another.
import ./board { Board, Cell, compare, plain }
import ./cues { Cue, pattern_cues, pulse }
import ./game { Game }
import ./misses { Miss }
import ./pattern { Pattern }
import ./players { Player }
import ./words { describe }

pub data Version { author: Player, deed: Text, cells: List<Cell> }

pub fn version_after(miss: Miss) -> Version {
  Version {
    author: miss.child,
    deed: describe(miss.change()),
    cells: compare(miss.before, miss.after),
  }
}

pub fn covered_version(miss: Miss) -> Version {
  Version {
    author: miss.child,
    deed: "changed one thing",
    cells: List.filled(miss.after.size, Cell {}),
  }
}

// The story stops at her last repeat, or the change that she made after it. Any later version would
// give away what she has yet to catch.
pub fn story_of(game: Game) -> List<Version> {
  chain = game.chain
  round = game.rounds.last() else return []
  has_hers = chain.links.get(round.link + 1)?.author == some(:you)
  known = round.link + if has_hers { 2 } else { 1 }

  var versions: List<Version> = [
    Version { author: :mina, deed: "started it", cells: plain(chain.opening) },
  ]
  for index, link in chain.links[..known] {
    cells = compare(chain.before(index), link.pattern)
    versions.push(Version { author: link.author, deed: describe(link.change), cells })
  }

  versions
}

pub data Replay { versions: List<Version>, starts_at: Int, slot_ms: Int } where versions.size > 0

fn Replay.slots(self) -> Int { @versions[0].cells.size }

fn Replay.bar_starts_at(self, index: Int) -> Int { @starts_at + index * @slots() * @slot_ms }

pub fn Replay.ends_at(self) -> Int { @bar_starts_at(@versions.size) }

// The version that's sounding, and how many milliseconds into its bar we are.
pub fn Replay.position(self, now: Int) -> (Version, Int) {
  index = ((now - @starts_at) / (@slots() * @slot_ms)).clamp(0, @versions.size - 1)
  (@versions[index], now - @bar_starts_at(index))
}

pub fn Replay.board(self, now: Int) -> Board {
  (version, elapsed) = @position(now)
  Board { cells: version.cells, current_slot: elapsed.floor_div(@slot_ms) }
}

pub fn Version.pattern(self) -> Pattern { @cells.map(cell => cell.sound) }

pub fn Replay.cues(self) -> List<Cue> {
  var cues = List<Cue>()
  for index, version in @versions {
    cues += pattern_cues(version.pattern(), version.author, @bar_starts_at(index), @slot_ms)
  }

  cues + pulse(@starts_at, @ends_at(), 2 * @slot_ms)
}
