import icons { Icon }
import widgets/dialog
import widgets/shortcuts
import ./guide { Guide }
import ./options { Options }
import ./pads { Pads }
import ./progress { Ear, Tally }
import ./saved
import ./session
import ./speaker { Speaker, WebSpeaker }
import ./stage { Stage }
import ./timing { PageTiming, Timing }
import ./trail { ToPractice, Trail }

with Speaker = WebSpeaker {}, Timing = PageTiming {}

var listener = shortcuts.Listener()
var is_choosing = false

fn press(event: KeyEvent) {
  command = pads.action_for(edit @listener, event) else return
  if event.repeat { return }
  match command {
    :play(sound) => session.tap(sound, event.time_stamp)
    :pause => if session.is_paused and session.replay is none {
      session.resume(event.time_stamp)
    } else {
      session.pause()
    }
  }
}

fn open_settings() {
  session.pause()
  @is_choosing = true
}

view Page() {
  <div class="page" on.keydown={press(event)}>
    <header>
      <h1>"The Clapping Circle"</h1>
      if session.replay is not none {
        <button class="ghost" on.click={session.pause()}><Icon name={icons.square}/>"Stop"</button>
      } else if session.is_playing {
        <button class="ghost" on.click={session.pause()}><Icon name={icons.pause}/>"Pause"</button>
      }
      <button class="ghost" aria-label="Settings" on.click={open_settings()}>
        <Icon name={icons.sliders_horizontal}/><span class="wide-only">"Settings"</span>
      </button>
    </header>
    <main>
      <Stage/>
      <Pads/>
    </main>
    <aside>
      if session.game is some(game) { <Tally game={game}/> }
      if not saved.misses.entries.is_empty() { <ToPractice misses={saved.misses.entries}/> }
      if session.story.is_empty() { <Guide/> } else { <Trail versions={session.story}/> }
      <Ear memory={saved.memory}/>
    </aside>
    if @is_choosing { <Options on.close={@is_choosing = false}/> }
    <dialog.ConfirmDialog/>
  </div>
}
