// Draws one player. Her feet are at 0,0, and she's about 130 units tall.
import ./glyph { outline }
import ./pattern { Sound }
import ./players { Player }
import ./scene { Pose, spot }

// `crouch` lowers everything above the legs. The arm is her left, and is mirrored for her right.
data Limbs {
  arm: Text,
  legs: Text,
  feet: List<(Int, Int)> = [(-11, -3), (11, -3)],
  crouch: Int = 0,
}

const straight_legs = "M-8-42-10-5M8-42 10-5"

fn limbs_for(pose: Pose) -> Limbs {
  match pose {
    :rest => Limbs { arm: "M-15-76Q-25-62-24-46", legs: straight_legs }
    :ready => Limbs { arm: "M-15-76Q-32-62-38-82", legs: straight_legs }
    :cheer => Limbs { arm: "M-15-77Q-34-90-39-118", legs: straight_legs, crouch: -2 }
    :lift => Limbs {
      arm: "M-15-76Q-32-68-38-58",
      legs: "M-8-42-10-5M8-42 26-40 25-22",
      feet: [(-11, -3), (27, -20)],
    }
    :making(:clap) => Limbs { arm: "M-15-77Q-50-108-4-137", legs: straight_legs, crouch: -2 }
    :making(:knees) => Limbs {
      arm: "M-15-76Q-32-58-20-38",
      legs: "M-8-30-19-21-11-5M8-30 19-21 11-5",
      crouch: 14,
    }
    :making(:stamp) => Limbs {
      arm: "M-15-76Q-30-70-42-62",
      legs: "M-8-38-13-5M8-38 25-26 29-5",
      feet: [(-14, -3), (31, -3)],
      crouch: 5,
    }
  }
}

// Where a sound's shape bursts out.
table burst_at(sound: Sound) -> (Int, Int) {
  :clap  => (56, -116)
  :knees => (52, -34)
  :stamp => (64, -12)
}

// The hair that's behind the head, and the hair that's over it.
table hair(player: Player) -> (Str, Str) {
  :you  => ("", "M-23-102a23 24 0 0 1 46 0q0 17-10 19h-26q-10-2-10-19ZM-2-124q2-10 10-9-4 3-3 9Z")
  :mina => ("M-20-112q-20 2-17 30 14-4 17-20ZM20-112q20 2 17 30-14-4-17-20Z", "M-23-102a23 24 0 0 1 46 0q-16-2-23-15-7 13-23 15Z")
  :theo => ("", "M-23-103q-4-16 6-20l1-8 8 5 6-8 5 8 9-4v8q14 5 11 19-6-11-14-12-16 6-26 2Z")
  :ada  => ("M-35-123a13 13 0 1 1 0 .1ZM9-123a13 13 0 1 1 0 .1Z", "M-23-102a23 24 0 0 1 46 0q-6-15-23-15t-23 15Z")
  :kofi => ("M-26-110a26 23 0 1 1 0 .1Z", "M-22-106a22 20 0 0 1 44 0q-4-10-22-10t-22 10Z")
  :yuki => ("M-26-103a26 26 0 0 1 52 0v20h-52Z", "M-24-104a24 23 0 0 1 48 0l-6-4h-36Z")
}

pub view Figure(player: Player, pose: Pose) {
  limbs = limbs_for(pose)
  feet = spot(player)

  <g class="figure {player.name}" transform="translate({feet.x} {feet.y})">
    <ellipse class="shadow" rx="30" ry="7"/>
    <path class="legs" d={limbs.legs}/>
    for index, foot in limbs.feet key index {
      <ellipse class="shoe" cx={foot.0} cy={foot.1} rx="9" ry="5.5"/>
    }
    <g class="upper" style.transform="translateY({limbs.crouch}px)">
      <path class="shirt" d="M-13-83h26q5 1 6 8l3 33q0 5-5 5h-34q-5 0-5-5l3-33q1-7 6-8Z"/>
      <Head player={player} is_excited={pose is not (:rest | :ready)}/>
      <path class="arm" d={limbs.arm}/>
      <path class="arm" d={limbs.arm} transform="scale(-1 1)"/>
    </g>
    if pose is :making(sound) {
      (x, y) = burst_at(sound)
      <g transform="translate({x} {y})"><path class="burst {sound.name}" d={outline(sound)}/></g>
    }
    <text class="name" y="34">{player.title}</text>
  </g>
}

// You face into the ring, so you're seen from behind.
view Head(player: Player, is_excited: Bool) {
  (behind, over) = hair(player)

  <g>
    <path class="hair" d={behind}/>
    <ellipse class="skin" cy="-100" rx="25" ry="5"/>
    <circle class="skin" cy="-102" r="22"/>
    <path class="hair" d={over}/>
    if player != :you {
      <path class="cheeks" d="M-14-94h.1M14-94h.1"/>
      <path class="eyes" d="M-8-102v2M8-102v2"/>
      if is_excited {
        <path class="mouth open" d="M-5-93h10a5 6 0 0 1-10 0Z"/>
      } else {
        <path class="mouth" d="M-5-92q5 5 10 0"/>
      }
    }
  </g>
}
