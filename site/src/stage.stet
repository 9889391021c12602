// The yard, with a caption in its sky, and the chalk or a button in the middle of its ring.
import ./board { board_for }
import ./chalk { ChalkBoard }
import ./session
import ./words { Caption, caption_for }
import ./yard { Yard }

fn current_caption() -> Caption {
  replay = session.replay else return caption_for(session.game)
  version = replay.position(session.now).0
  Caption { headline: "Listening back", detail: "{version.author.title} {version.deed}." }
}

pub view Stage() {
  live caption = current_caption()

  <div class="stage">
    <div class="caption {@caption.tone.name}" role="status">
      <h2>{@caption.headline}</h2>
      <p>{@caption.detail}</p>
    </div>
    <Yard/>
    <div class="middle">
      if session.replay is some(replay) {
        <ChalkBoard board={replay.board(session.now)}/>
      } else if session.is_playing and session.game is some(game) {
        <ChalkBoard board={board_for(game, session.settings.chalk, session.now)}/>
      } else {
        <Choices/>
      }
    </div>
  </div>
}

view Choices() {
  <div class="choices">
    if session.game is none {
      <button class="plain go" on.click={session.start(event.time_stamp)}>"Join the circle"</button>
      <p class="hint">"Turn your sound on, and try the pads below."</p>
    } else if session.is_paused {
      <button class="plain go" on.click={session.resume(event.time_stamp)}>"Carry on"</button>
      <button class="plain" on.click={session.start(event.time_stamp)}>"Start over"</button>
    } else {
      <button class="plain go" on.click={session.start(event.time_stamp)}>"Play again"</button>
      <button class="plain" on.click={session.play_back(session.story, event.time_stamp)}>
        "Hear it all"
      </button>
    }
  </div>
}
