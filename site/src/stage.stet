// The yard, with a caption in its sky, and the chalk or a button in the middle of its ring.
import ./chalk { ChalkBoard }
import ./clock
import ./practice { Step }
import ./saved
import ./session
import ./words { Caption, welcome_caption }
import ./yard { Yard }

fn current_caption() -> Caption {
  if session.replay is some(replay) {
    version = replay.position(clock.now).0
    return Caption { headline: "Listening back", detail: "{version.author.title} {version.deed}." }
  }

  session.on_show?.caption() else welcome_caption
}

pub view Stage() {
  live caption = current_caption()

  <div class="stage">
    <div class="caption {@caption.tone.name}" role="status">
      <h2>{@caption.headline}</h2>
      <p>{@caption.detail}</p>
    </div>
    <Yard/>
    <div class="middle">
      if session.replay is some(replay) {
        <ChalkBoard board={replay.board(clock.now)}/>
      } else if session.is_playing and session.in_hand is some(activity) {
        <ChalkBoard board={activity.board(saved.settings.chalk, clock.now)}/>
      } else {
        <Choices/>
      }
    </div>
    if session.in_hand is some(:practice(practice)) {
      <PracticeBar step={practice.step}/>
    }
  </div>
}

view PracticeBar(step: Step) {
  <div class="practice-bar">
    <p role="status"><b>"Step {step.number} of {Step.all.size}"</b>" · {step.label}"</p>
    <button class="plain" on.click={session.stop_practice()}>"Stop practicing"</button>
  </div>
}

view Choices() {
  has_next = session.is_practice_over and not saved.misses.entries.is_empty()

  <div class="choices">
    if has_next {
      <button class="plain" on.click={practice_top(event.time_stamp)}>"Next one"</button>
    }
    if session.is_practicing {
      <button class="plain" on.click={session.resume(event.time_stamp)}>"Carry on"</button>
    } else if session.game is none {
      <button class="plain" on.click={session.start(event.time_stamp)}>"Join the circle"</button>
      if not session.is_practice_over {
        <p class="hint">"Turn your sound on, and try the pads below."</p>
      }
    } else if session.is_paused {
      <button class="plain" on.click={session.resume(event.time_stamp)}>"Carry on"</button>
      <button class="plain" on.click={session.start(event.time_stamp)}>"Start over"</button>
    } else {
      <button class="plain" on.click={session.start(event.time_stamp)}>"Play again"</button>
      <button class="plain" on.click={session.play_back(session.story, event.time_stamp)}>
        "Hear it all"
      </button>
      if not has_next and not saved.misses.entries.is_empty() {
        <button class="plain" on.click={practice_top(event.time_stamp)}>"Practice"</button>
      }
    }
  </div>
}

fn practice_top(time_stamp: F64) {
  if saved.misses.entries.first() is some(miss) { session.start_practice(miss, time_stamp) }
}
