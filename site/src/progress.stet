// The panels that say how she's doing: in this game, and at each kind of change over time.
import icons { Icon }
import widgets/dialog
import ./game { Game, round_count }
import ./memory { Memory, remembered_tries }
import ./pattern { Kind }
import ./saved
import ./session
import ./words { as_list, describe_delay }

table kind_title(kind: Kind) -> Str {
  :add    => "Added"
  :remove => "Removed"
  :shift  => "Shifted"
  :swap   => "Swapped"
}

pub view Tally(game: Game) {
  <section class="panel" aria-label="Handkerchiefs">
    <h2>"Handkerchiefs" <small>"{game.catches()} caught"</small></h2>
    <ol class="tally">
      for index in 0..round_count {
        verdict = game.rounds.get(index)?.verdict
        <li class={verdict?.name else "to-come"}>
          match verdict {
            some(:caught) => <Icon name={icons.check}/>
            some(_) => <Icon name={icons.x}/>
            none => {}
          }
          <span class="sr-only">{verdict?.name else "to come"}</span>
        </li>
      }
    </ol>
    if game.delay.measured is some(delay)
        and delay.abs() >= 20
        and session.in_hand is some(activity) {
      // How early she can be depends on the slot, and a practice has its own.
      <p class="delay">{describe_delay(delay, activity.turn().allows_for_measured_delay())}</p>
    }
  </section>
}

pub view Ear(memory: Memory) {
  fn forget() {
    session.pause()
    if await dialog.confirm(
      "Forget what you've caught and missed, your timing, and your list to practice?",
      accept: "Forget",
      is_destructive: true,
    ) {
      session.forget()
    }
  }

  <section class="panel" aria-label="Your ear">
    <h2>
      "Your ear"
      if saved.has_something_to_forget {
        <button class="link" on.click={await forget()}>"Start afresh"</button>
      }
    </h2>
    <ul class="ear">
      for kind in Kind.all {
        tries = memory.recent(kind)
        <li>
          <strong>{kind_title(kind)}</strong>
          <span class="tries" aria-hidden="true">
            for index in 0..remembered_tries {
              <i
                class.caught={tries.get(index) == true}
                class.missed={tries.get(index) == false}
              ></i>
            }
          </span>
          <small>
            if tries.is_empty() {
              "not met yet"
            } else {
              "{tries.size - memory.misses(kind)} of {tries.size} caught"
            }
          </small>
        </li>
      }
    </ul>
    <p class="leaning">
      if memory.most_missed().is_empty() {
        "The kinds of change that you miss will come round more often."
      } else {
        names = memory.most_missed().map(kind => kind_title(kind).lower_ascii())
        "Expect more {as_list(names)} sounds."
      }
    </p>
  </section>
}
