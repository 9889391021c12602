// Every version that the pattern has been through in one game.
import ./pattern { Change, Pattern, Sound, are_one_edit_apart, change_between }
import ./players { Player }

pub data Link { author: Player, change: Change, pattern: Pattern }

// Other files can't write these fields, so no pattern enters a game except through `pass_on`.
pub type Chain { pub readonly opening: Pattern, pub readonly links: List<Link> }
  // Each version differs from the one before by exactly one allowed edit.
  claim every i in 0..@links.size { are_one_edit_apart(@before(i), @links[i].pattern) }
  // The change that's told with a version is the one that made it.
  claim every i, link in @links { change_between(@before(i), link.pattern) == link.change }
  // The bar never changes its length.
  claim @opening.size > 0 and every link in @links { link.pattern.size == @opening.size }

pub fn Chain.new(opening: [Sound?]) -> Chain {
  require opening.size > 0

  Chain { opening, links: [] }
}

// The version that the link at `index` was made from.
pub fn Chain.before(self, index: Int) -> Pattern {
  require 0 <= index <= @links.size
  claim result == ([@opening] + @links.map(link => link.pattern))[index]

  if index == 0 { @opening } else { @links[index - 1].pattern }
}

pub fn Chain.latest(self) -> Pattern {
  claim result == (@links.last()?.pattern else @opening)

  @before(@links.size)
}

pub fn Chain.pass_on(edit self, author: Player, change: Change) {
  proved require change.fits(@latest())
  claim @opening == old @opening
  claim @links == old @links + [Link { author, change, pattern: change.applied_to(old @latest()) }]

  pattern = change.applied_to(@latest())
  @links.push(Link { author, change, pattern })
}
