// The panel that lists each version of the pattern, newest first.
import icons { Icon }
import ./chalk { Strip }
import ./session
import ./story { Version }
import ./words { spell }

pub view Trail(versions: List<Version>) {
  <section class="panel trail" aria-label="The pattern so far">
    <h2>"The pattern so far"</h2>
    <ol>
      for index, version in reverse versions key index {
        <li>
          <button
            class="plain"
            class.yours={version.author == :you}
            disabled={session.is_playing}
            aria-label="Hear version {index + 1}. {version.author.title} {version.deed}: {spell(version.pattern())}"
            on.click={session.play_back(versions[index..index + 1], event.time_stamp)}
          >
            <span class="deed"><b>{version.author.title}</b>" {version.deed}"</span>
            <span class="sounds"><Strip cells={version.cells}/><Icon name={icons.play}/></span>
          </button>
        </li>
      }
    </ol>
  </section>
}
