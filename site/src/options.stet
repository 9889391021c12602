// The dialog in which she chooses the pace, the bar and how much help she gets.
import widgets/dialog
import ./saved
import ./session
import ./settings { Bar, Chalk, Pace, Settings }

pub view Options(on.close) {
  live chosen = saved.settings

  <dialog.Dialog aria-label="Settings" on.close={on.close()}>
    <h2>"Settings"</h2>
    <div class="stack">
      <Choice legend="Pace">
        for pace in Pace.all {
          <Option
            label={pace.label}
            is_chosen={@chosen.pace == pace}
            on.choose={saved.set_settings(Settings { ..@chosen, pace })}
          />
        }
      </Choice>
      <Choice legend="Length of the bar">
        for bar in Bar.all {
          <Option
            label={bar.label}
            is_chosen={@chosen.bar == bar}
            on.choose={saved.set_settings(Settings { ..@chosen, bar })}
          />
        }
      </Choice>
      if session.is_practicing {
        <small>"These settings are for games, and don't apply to a practice."</small>
      } else if session.is_paused {
        <small>"A new pace or length takes effect when you start over."</small>
      }
      <Choice legend="Show the pattern">
        for chalk in Chalk.all {
          <Option
            label={chalk.label}
            is_chosen={@chosen.chalk == chalk}
            on.choose={saved.set_settings(Settings { ..@chosen, chalk })}
          />
        }
      </Choice>
      <small>{@chosen.chalk.hint}</small>
    </div>
    <footer><button class="primary" on.click={on.close()}>"Done"</button></footer>
  </dialog.Dialog>
}

view Choice(legend: Str, children: view()) {
  <fieldset>
    <legend>{legend}</legend>
    <div class="segmented">children()</div>
  </fieldset>
}

view Option(label: Str, is_chosen: Bool, on.choose) {
  <button type="button" aria-pressed={is_chosen} on.click={on.choose()}>{label}</button>
}
