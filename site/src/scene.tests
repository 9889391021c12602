import ./fixtures { after_turns, practice_at }
import ./practice { Step }

test "the child in turn acts out the pattern, and the others keep still" {
  game = after_turns(1)
  for slot, content in game.chain.latest() {
    now = game.turn.bar_starts_at() + slot * 320 + 50
    acted = if pose_of(:theo, game_scene(game), now) is :making(sound) { some(sound) } else { none }
    expect acted == content and pose_of(:mina, game_scene(game), now) == :rest
  }
}

test "the handkerchief flies from the fox, and lands behind her before the count begins" {
  expect handkerchief_at(game_scene(after_turns(1)), 0) is none
  game = after_turns(2)
  start = game.turn.starts_at
  expect handkerchief_at(game_scene(game), start) == fox_at(start).at
  expect handkerchief_at(game_scene(game), start + 640) == Point { x: 532.0, y: 626.0 }
}

test "in a practice the child acts out each version, except at step 3" {
  step = each(Step.all)
  var practice = practice_at(step)
  for sound in [Sound.clap, :knees] {
    now = practice.turn.bar_starts_at() + 4 * practice.turn.slot_ms()
    pose = pose_of(:theo, practice_scene(practice), now)
    expect pose == if step == :by_ear { :ready } else { :making(sound) }
    practice.finish_turn()
  }
}
