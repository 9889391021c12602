// The instrument: three pads, and the keys that play them.
import unicode
import widgets/shortcuts { Command, KeyCaps }
import ./glyph { Glyph }
import ./pattern { Sound }
import ./session
import ./speaker { Speaker }

pub type Action = play(Sound) | pause

// Each sound is under the same finger of either hand.
table keys_for(sound: Sound) -> List<shortcuts.Keys> {
  :clap  => ["j", "f"]
  :knees => ["k", "d"]
  :stamp => ["l", "s"]
}

fn commands() -> List<Command<Action>> {
  sounds = Sound.all.flat_map(sound => keys_for(sound)
    .map(keys => Command { id: Action.play(sound), label: sound.label, keys }))
  sounds + [Command { id: Action.pause, label: "Pause or carry on", keys: "p" }]
}

// A key goes by its letter, with or without Shift. If that's in another alphabet, it goes by its
// place, which the browser names for a US keyboard, as in "KeyJ".
pub fn action_for(edit listener: shortcuts.Listener, event: KeyEvent) -> Action? {
  key = if is_other_alphabet(event.key) and event.code.strip_prefix("Key") is some(place) {
    place
  } else {
    event.key
  }

  listener.press(KeyEvent { ..event, key, shift: false }, commands())
}

// Hindi and Thai type some of their vowels as marks.
fn is_other_alphabet(typed: Str) -> Bool {
  for char in typed.chars {
    is_letter = unicode.is_letter(char) or unicode.mark_category(char) is not none
    if is_letter and unicode.script(char) != :latin { return true }
  }

  false
}

pub view Pads() {
  <div class="pads" role="group" aria-label="Your sounds">
    for sound in Sound.all {
      <button
        type="button"
        class="plain pad {sound.name}"
        class.struck={session.your_sound == sound}
        aria-label={sound.label}
        on.pointerdown={if event.button == 0 { session.tap(sound, event.time_stamp) }}
        on.pointerup={Speaker.end_touch(true)}
        on.pointercancel={Speaker.end_touch(false)}
        // A pointer has sounded already, on its way down. A click with no count is from a key.
        on.click={
          if event.click_count == 0 and not event.touch { session.tap(sound, event.time_stamp) }
        }
      >
        <Glyph sound={sound}/>
        <strong>{sound.label}</strong>
        <span class="keys">
          for index, keys in keys_for(sound) key index {
            if index > 0 { "or" }
            <KeyCaps keys={keys}/>
          }
        </span>
      </button>
    }
  </div>
}
