import widgets/shortcuts
import ./board { board_for }
import ./chalk { ChalkBoard }
import ./pads { Pads }
import ./session
import ./speaker { Speaker, WebSpeaker }
import ./words { caption_for }
import ./yard { Yard }

with Speaker = WebSpeaker {}

var listener = shortcuts.Listener()

fn press(event: KeyEvent) {
  command = @listener.press(event, pads.commands()) else return
  if event.repeat { return }
  match command {
    :play(sound) => session.tap(sound, event.time_stamp)
    :pause => if session.is_paused { session.resume(event.time_stamp) } else { session.pause() }
  }
}

view Page() {
  <main on.keydown={press(event)}>
    <h1>"The Clapping Circle"</h1>
    <Yard game={session.game} now={session.now} your_sound={session.your_sound}/>
    if session.is_paused {
      <button on.click={session.resume(event.time_stamp)}>"Carry on"</button>
    } else if session.is_playing and session.game is some(game) {
      caption = caption_for(game)
      <div class="caption"><h2>{caption.headline}</h2><p>{caption.detail}</p></div>
      <ChalkBoard board={board_for(game, session.settings.chalk, session.now)}/>
      <button on.click={session.pause()}>"Pause"</button>
    } else {
      <button on.click={session.start(event.time_stamp)}>"Join the circle"</button>
    }
    <Pads/>
  </main>
}
