// Draws the schoolyard, with the ring of players and the fox who carries the handkerchief.
import ./clock
import ./figure { Figure }
import ./players { Player }
import ./scene { Fox, Pose, acting, fox_at, handkerchief_at, in_turn, pose_of, spot }
import ./session

fn pose_now(player: Player) -> Pose {
  if player == :you and session.your_sound is some(sound) { return :making(sound) }
  if session.replay is some(replay) {
    (version, elapsed) = replay.position(clock.now)
    if version.author != player { return :rest }
    return acting(version.pattern(), elapsed, replay.slot_ms)
  }

  pose_of(player, session.scene else return :rest, clock.now)
}

fn in_spotlight() -> Player? {
  if session.replay is some(replay) { return replay.position(clock.now).0.author }
  if session.is_playing and session.scene is some(scene) { in_turn(scene) } else { none }
}

pub view Yard() {
  fox = fox_at(clock.now)
  dropped = if session.scene is some(scene) { handkerchief_at(scene, clock.now) } else { none }

  <svg
    class="yard"
    viewBox="0 0 960 660"
    role="img"
    aria-label="You and five children stand in a ring, and a fox trots round it"
  >
    <Backdrop/>
    if in_spotlight() is some(player) {
      feet = spot(player)
      <ellipse
        class="spotlight"
        rx="62"
        ry="19"
        style.transform="translate({feet.x}px, {feet.y}px)"
      />
    }
    if fox.is_behind_ring {
      <TrottingFox fox={fox} is_running={session.is_running} is_carrying={dropped is none}/>
    }
    for player in Player.all {
      <Figure player={player} pose={pose_now(player)}/>
    }
    if dropped is some(at) {
      <g class="dropped" transform="translate({at.x} {at.y})"><Handkerchief/></g>
    }
    if not fox.is_behind_ring {
      <TrottingFox fox={fox} is_running={session.is_running} is_carrying={dropped is none}/>
    }
  </svg>
}

view Backdrop() {
  <g>
    <circle class="sun" cx="838" cy="150" r="46"/>
    // The hill and the grass go on past the edges, which show when a short phone squeezes the yard.
    <path
      class="far-hill"
      d="M-900 150Q-100 218 0 170q130-62 300-8 150 36 330 2 190-40 330 20q80 34 900-34v124H-900Z"
    />
    for (x, y, size) in [(52, 212, 1.15), (136, 204, 0.75), (912, 214, 0.95)] key x {
      <g transform="translate({x} {y}) scale({size})">
        <path class="trunk" d="M0 4v-60M0-30l14-16"/>
        <path class="leaves" d="M-30-44a25 25 0 0 1-6-46 37 37 0 0 1 72 0 25 25 0 0 1-6 46Z"/>
      </g>
    }
    <path class="grass" d="M-900 240Q-200 230 0 212q480-44 960 0q200 18 900 28v420H-900Z"/>
    for (x, y) in [
      (34, 268), (112, 244), (870, 262), (930, 318), (40, 610), (120, 640), (846, 636), (922, 596),
    ]
        key x {
      <g transform="translate({x} {y})">
        <path class="tuft" d="M0 0v-14M0 0l-8-9M0 0l8-8"/>
        <circle class="daisy" cy="-16" r="3.5"/>
      </g>
    }
    <ellipse class="tarmac" cx="480" cy="442" rx="452" ry="212"/>
    <ellipse class="chalk-ring" cx="480" cy="436" rx="372" ry="168"/>
  </g>
}

view TrottingFox(fox: Fox, is_running: Bool, is_carrying: Bool) {
  <g
    class="fox"
    class.running={is_running}
    transform="translate({fox.at.x} {fox.at.y}) scale({if fox.faces_left { -0.9 } else { 0.9 }} 0.9)"
  >
    <ellipse class="shadow" rx="34" ry="5"/>
    <path class="paws" d="M-16-20v18M14-20v18"/>
    <path class="paws other" d="M-10-20v18M20-20v18"/>
    <path class="fur" d="M-20-28q-12-24-40-20 2 30 38 28Z"/>
    <path class="bib" d="M-60-48q9-1 16 1-1 8-9 15-6-6-7-16Z"/>
    <rect class="fur" x="-25" y="-37" width="52" height="22" rx="11"/>
    <path class="fur" d="M16-36l1-27 11 11 9-9 2 14 15 9q-14 14-30 11Z"/>
    <path class="bib" d="M22-37q14 3 32-1-14 14-30 11Z"/>
    <path class="eyes" d="M35-43h.1M54-39h.1"/>
    if is_carrying {
      <g transform="translate(46 -18) rotate(70) scale(0.62)"><Handkerchief/></g>
    }
  </g>
}

view Handkerchief() {
  <g>
    <path class="cloth" d="M-27 0Q-12-6-3-18 10-8 28-3 14 4 5 17-8 6-27 0Z"/>
    <path class="dots" d="M-12 0h.1M-2-8h.1M0 1h.1M12-2h.1M5 8h.1"/>
  </g>
}
