// Where everyone in the yard is, and what they're doing. The yard is 960 units by 660.
import math { tau }
import ./game { Game, Status }
import ./pattern { Pattern, Sound }
import ./players { Player }
import ./practice { Practice }
import ./turn { Turn }

pub data Point { x: F64, y: F64 }

pub table spot(player: Player) -> Point {
  :you  => Point { x: 480.0, y: 604.0 }
  :mina => Point { x: 128.0, y: 492.0 }
  :theo => Point { x: 250.0, y: 298.0 }
  :ada  => Point { x: 480.0, y: 268.0 }
  :kofi => Point { x: 710.0, y: 298.0 }
  :yuki => Point { x: 832.0, y: 492.0 }
}

// `lift` is the raised foot that comes before a stamp.
pub type Pose = rest | ready | lift | cheer | making(Sound)

// What the yard needs to know of a game or a practice. `acted` is what the child is seen to play.
pub data Scene { status: Status, turn: Turn, child: Player, acted: Pattern }

pub fn game_scene(game: Game) -> Scene {
  Scene { status: game.status, turn: game.turn, child: game.child, acted: game.chain.latest() }
}

// At step 3 the child keeps still, or the versions could be read from her hands and feet.
pub fn practice_scene(practice: Practice) -> Scene {
  acted: Pattern = if practice.is_secret() { [] } else { practice.version() }
  Scene { status: practice.status, turn: practice.turn, child: practice.miss.child, acted }
}

// The player who has the pattern.
pub fn in_turn(scene: Scene) -> Player {
  if scene.turn.part.is_played_by_child() { scene.child } else { :you }
}

pub fn pose_of(player: Player, scene: Scene, now: Int) -> Pose {
  if scene.status == :over { return :cheer }
  if scene.status != :playing { return :rest }
  turn = scene.turn
  if turn.part is :review(_, :caught) | :answer(_, :accepted(_)) {
    return if player != :you and now - turn.starts_at < 3 * turn.beat_ms() { :cheer } else { :rest }
  }

  if player != in_turn(scene) { return :rest }
  if player == :you {
    return if turn.part.is_played_by_you() { :ready } else { :rest }
  }

  acting(scene.acted, now - turn.bar_starts_at(), turn.slot_ms())
}

// She holds each sound for the first part of its slot, and spends the rest preparing the next.
pub fn acting(pattern: [Sound?], elapsed: Int, slot_ms: Int) -> Pose {
  slot = elapsed.floor_div(slot_ms)
  is_early_in_slot = elapsed.floor_mod(slot_ms) < slot_ms * 3 / 5
  if is_early_in_slot and pattern.get(slot) is some(some(sound)) { return :making(sound) }
  if pattern.get(slot + 1) is some(some(:stamp)) { :lift } else { :ready }
}

const lap_ms = 11_000
const toss_ms = 550

pub data Fox { at: Point, faces_left: Bool, is_behind_ring: Bool }

// The fox trots round the outside of the ring, and gives no hint of where he'll stop.
pub fn fox_at(now: Int) -> Fox {
  angle = tau * (0.14 + F64(now.floor_mod(lap_ms)) / F64(lap_ms))
  at = Point { x: 480.0 + 424.0 * angle.cos(), y: 434.0 + 208.0 * angle.sin() }
  Fox { at, faces_left: angle.sin() > 0.0, is_behind_ring: at.y < spot(:mina).y }
}

// Whom the handkerchief lies behind. It's none while the fox has it.
pub fn finder(scene: Scene) -> Player? {
  if scene.status == :over { return none }
  match scene.turn.part {
    :opening | :change | :recap => none
    :echo => scene.child
    :repeat | :review(_, _) | :reminder | :offer | :answer(_, _) => :you
  }
}

// As it's found, the handkerchief flies from the fox in an arc.
pub fn handkerchief_at(scene: Scene, now: Int) -> Point? {
  player = try finder(scene)
  feet = spot(player)
  ground = Point { x: feet.x + 52.0, y: feet.y + if player == :you { 22.0 } else { -16.0 } }
  elapsed = now - scene.turn.starts_at
  if scene.turn.part is not (:echo | :repeat) or elapsed >= toss_ms { return ground }

  from = fox_at(scene.turn.starts_at).at
  part = F64(max(elapsed, 0)) / F64(toss_ms)
  Point {
    x: from.x + (ground.x - from.x) * part,
    y: from.y + (ground.y - from.y) * part - 400.0 * part * (1.0 - part),
  }
}
