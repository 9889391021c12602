import icons { Icon }
import widgets/dialog
import widgets/shortcuts
import ./pads { Pads }
import ./progress { Ear, Tally }
import ./session
import ./speaker { Speaker, WebSpeaker }
import ./stage { Stage }
import ./trail { Trail }

with Speaker = WebSpeaker {}

var listener = shortcuts.Listener()

fn press(event: KeyEvent) {
  command = @listener.press(event, pads.commands()) else return
  if event.repeat { return }
  match command {
    :play(sound) => session.tap(sound, event.time_stamp)
    :pause => if session.is_paused and session.replay is none {
      session.resume(event.time_stamp)
    } else {
      session.pause()
    }
  }
}

view Page() {
  <div class="page" on.keydown={press(event)}>
    <header>
      <h1>"The Clapping Circle"</h1>
      if session.replay is not none {
        <button class="ghost" on.click={session.pause()}><Icon name={icons.square}/>"Stop"</button>
      } else if session.is_playing {
        <button class="ghost" on.click={session.pause()}><Icon name={icons.pause}/>"Pause"</button>
      }
    </header>
    <main>
      <Stage/>
      <Pads/>
    </main>
    <aside>
      if session.game is some(game) { <Tally game={game}/> }
      <Ear memory={session.memory}/>
      if not session.story.is_empty() { <Trail versions={session.story}/> }
    </aside>
    <dialog.ConfirmDialog/>
  </div>
}
