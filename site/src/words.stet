// What the page says about each moment of a game or a practice.
import ./game { Game }
import ./pattern { Change, Sound }
import ./practice { Practice }
import ./verdict { OfferVerdict, RepeatVerdict }

pub type Tone = calm | urgent | good | bad

pub data Caption { headline: Text, detail: Text, tone: Tone = :calm }

// A bar is counted "1 & 2 &".
pub fn count_of(slot: Int) -> Text {
  if slot % 2 == 0 { "{slot / 2 + 1}" } else { "&" }
}

pub fn place_of(slot: Int) -> Text {
  beat = slot / 2 + 1
  if slot % 2 == 0 { "beat {beat}" } else { "the & after {beat}" }
}

pub fn describe(change: Change) -> Text {
  match change {
    :add(slot, sound) => "added a {sound.noun} on {place_of(slot)}"
    :remove(slot, sound) => "removed the {sound.noun} on {place_of(slot)}"
    :shift(from, to, sound) => "shifted the {sound.noun} from {place_of(from)} to {place_of(to)}"
    :swap(slot, was, sound) => "swapped the {was.noun} on {place_of(slot)} for a {sound.noun}"
  }
}

pub fn describe_delay(delay: Int, is_allowed_for: Bool) -> Text {
  habit =
    "You play about {(delay.abs() + 5) / 10 * 10} ms {if delay > 0 { "late" } else { "early" }}"
  if is_allowed_for { return "{habit}, and that's allowed for." }
  "{habit}, so your first sound may be missed. Let the count finish."
}

pub fn spell(pattern: [Sound?]) -> Text { pattern.map(slot => slot?.noun else "rest").join(", ") }

pub fn as_list(names: [Text]) -> Text {
  if names.size <= 1 { return names.join("") }
  "{names[..names.size - 1].join(", ")} and {names[names.size - 1]}"
}

fn say(headline: Str, detail: Str, tone: Tone = :calm) -> Caption {
  Caption { headline, detail, tone }
}

const paused_caption = say("Paused", "The circle will wait for you.")

const waiting_caption =
  say("That bar was yours", "After 3, 2, 1, play it on the pads or the keys. Nothing is lost.")

pub const welcome_caption =
  say("Can you catch the change?", "A rhythm goes round the ring, and everyone changes one thing.")

pub fn game_caption(game: Game) -> Caption {
  match game.status {
    :playing => turn_caption(game)
    :paused => paused_caption
    :waiting => waiting_caption
    :over => closing_caption(game)
  }
}

pub fn practice_caption(practice: Practice) -> Caption {
  if practice.status == :paused { return paused_caption }
  if practice.status == :waiting { return waiting_caption }
  child = practice.miss.child.title
  change = "{child} {describe(practice.miss.change())}."
  match practice.turn.part {
    :opening => say("{child} plays the version before", "Listen. This is how it used to go.")
    :change => say(
      "{child} plays the version after",
      if practice.is_secret() { "Listen for the change." } else { change },
    )
    :review(heard, verdict) => with_advice(
      if practice.status == :over {
        say("You've got it", change, tone: :good)
      } else {
        review_caption(verdict, change)
      },
      practice.turn.is_early_start(heard),
    )
    else => say("Now you play it", "Wait for the count, and play the version after.", tone: :urgent)
  }
}

fn closing_caption(game: Game) -> Caption {
  changes = game.chain.links.size.with_noun("change", "changes")
  say(
    "You caught {game.catches()} of {game.rounds.size}",
    "The pattern went through {changes}, and you made {game.changes_of_yours()}.",
    tone: if 2 * game.catches() >= game.rounds.size { :good } else { :calm },
  )
}

fn turn_caption(game: Game) -> Caption {
  child = game.child.title
  match game.turn.part {
    :opening => say("{child} starts the pattern", "Listen. You can play along if it helps.")
    :change => say("{child} changes one thing", "Keep the newest version in your head.")
    :echo => say(
      "{child} has the handkerchief",
      "Not you this time. {child} repeats it, and then changes it.",
    )
    :recap => say("{child} plays it again", "Then it's your turn to repeat it.")
    :repeat => say(
      "The handkerchief is behind you!",
      "After the count, repeat what {child} played.",
      tone: :urgent,
    )
    :review(heard, verdict) =>
      with_advice(review_caption(verdict, latest_change(game)), game.turn.is_early_start(heard))
    :reminder => say("{child} plays it again", "Then it's your turn to change it.")
    :offer => say(
      "Now change one thing",
      "Play the whole bar. Add, remove, shift or swap one sound.",
      tone: :urgent,
    )
    :answer(heard, verdict) =>
      with_advice(answer_caption(verdict, game.is_second_offer), game.turn.is_early_start(heard))
  }
}

fn with_advice(caption: Caption, came_in_early: Bool) -> Caption {
  if not came_in_early { return caption }
  Caption { ..caption, detail: "{caption.detail} You came in early. Let the count finish." }
}

fn latest_change(game: Game) -> Text {
  link = game.chain.links.last() else return ""
  "{link.author.title} {describe(link.change)}."
}

fn review_caption(verdict: RepeatVerdict, change: Str) -> Caption {
  match verdict {
    :caught => say("You caught it!", change, tone: :good)
    :slipped => say("The change was right, but something else slipped", change, tone: :bad)
    :missed => say("That one got past you", change, tone: :bad)
  }
}

fn answer_caption(verdict: OfferVerdict, is_second_offer: Bool) -> Caption {
  next = if is_second_offer { "The pattern stays as it was." } else { "Have one more try." }
  match verdict {
    :accepted(change) => say("The circle takes your change", "You {describe(change)}.", tone: :good)
    :unchanged => say("That was the same pattern", next, tone: :bad)
    :muddled => say("That was more than one change", next, tone: :bad)
  }
}
