// The yard, with a caption in its sky, and the chalk or a button in the middle of its ring.
import ./board { board_for }
import ./chalk { ChalkBoard }
import ./session
import ./words { caption_for }
import ./yard { Yard }

pub view Stage() {
  live caption = caption_for(session.game)

  <div class="stage">
    <div class="caption {@caption.tone.name}" role="status">
      <h2>{@caption.headline}</h2>
      <p>{@caption.detail}</p>
    </div>
    <Yard game={session.game} now={session.now} your_sound={session.your_sound}/>
    <div class="middle">
      if session.is_playing and session.game is some(game) {
        <ChalkBoard board={board_for(game, session.settings.chalk, session.now)}/>
      } else if session.is_paused {
        <div class="choices">
          <button class="plain go" on.click={session.resume(event.time_stamp)}>"Carry on"</button>
          <button class="plain" on.click={session.start(event.time_stamp)}>"Start over"</button>
        </div>
      } else {
        <div class="choices">
          <button class="plain go" on.click={session.start(event.time_stamp)}>
            if session.game is none { "Join the circle" } else { "Play again" }
          </button>
        </div>
        if session.game is none {
          <p class="hint">"Turn your sound on, and try the pads below."</p>
        }
      }
    </div>
  </div>
}
