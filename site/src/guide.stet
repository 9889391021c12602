// The panel that explains the game, until there's a pattern to list in its place.
import ./board { compare }
import ./chalk { Strip }
import ./pattern { from_letters }

const example = from_letters("S.C.")

const variations: List<(Text, Text)> = [
  ("add", "SKC."), ("remove", "..C."), ("shift", "S..C"), ("swap", "S.K."),
]

pub view Guide() {
  <section class="panel guide" aria-label="How to play">
    <h2>"How to play"</h2>
    <p><b>"Listen."</b>" Each child plays the pattern with one thing changed."</p>
    <div class="examples" aria-hidden="true">
      <span>"before"</span>
      <Strip cells={compare(example, example)}/>
      for (name, letters) in variations key name {
        <span>{name}</span>
        <Strip cells={compare(example, from_letters(letters))}/>
      }
    </div>
    <p>
      <b>"Repeat."</b>" When the fox drops the handkerchief behind you, play the newest version."
    </p>
    <p>
      <b>"Change."</b>" Play it once more with a change of your own, and the ring passes it on."
    </p>
    <p>
      <b>"Practice."</b>" A miss goes on a list. Pause and choose it, to learn it in three steps."
    </p>
    <p class="muted wide-only">"Press P to pause."</p>
  </section>
}
