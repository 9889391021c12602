// The panels that list versions, newest first: those of this game, and those that got past her.
import icons { Icon }
import ./chalk { Strip }
import ./misses { Miss }
import ./session
import ./story { Version, covered_version, version_after }
import ./words { spell }

pub view Trail(versions: List<Version>) {
  <section class="panel trail" aria-label="The pattern so far">
    <h2>"The pattern so far"</h2>
    if session.is_secret {
      <p class="muted">"It's covered until you've had your try."</p>
    } else {
      <ol>
        for index, version in reverse versions key index {
          <li>
            <button
              class="plain"
              class.yours={version.author == :you}
              disabled={session.is_playing}
              aria-label="Hear version {index + 1}. {version.author.title} {version.deed}: {spell(version.pattern())}"
              on.click={session.play_back(versions[index..index + 1], event.time_stamp)}
            >
              <Told version={version}/>
            </button>
          </li>
        }
      </ol>
    }
  </section>
}

pub view ToPractice(misses: List<Miss>) {
  <section class="panel to-practice" aria-label="To practice">
    <h2>"To practice" <small>"{misses.size} to go"</small></h2>
    <ol>
      for index, miss in misses key index {
        version = if session.is_secret { covered_version(miss) } else { version_after(miss) }
        sounds: Text = if session.is_secret { "" } else { ": {spell(miss.after)}" }
        <li>
          <button
            class="plain"
            disabled={session.is_game_playing}
            aria-current={session.in_hand is some(:practice(practice)) and practice.miss == miss}
            aria-label="Practice number {index + 1}. {version.author.title} {version.deed}{sounds}"
            on.click={session.start_practice(miss, event.time_stamp)}
          >
            <Told version={version}/>
          </button>
        </li>
      }
    </ol>
  </section>
}

view Told(version: Version) {
  <span class="deed"><b>{version.author.title}</b>" {version.deed}"</span>
  <span class="sounds"><Strip cells={version.cells}/><Icon name={icons.play}/></span>
}
