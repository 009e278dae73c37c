// The first screen. The deck beside it is already solved, so that it explains the game.
import ../rules/levels { top_total }
import ../saved
import ../voyage
import ./legend { Legend }
import ./probe { Probe }

pub view Welcome() {
  <p class="lead">
    "A solar flare is coming, and you have " <b>"ten seconds"</b> " to hide the crew. "
    "Every meter of water halves a beam, so look for tiles where the tanks line up."
  </p>
  if voyage.invitation is some(number) {
    <button class="go" on.click={voyage.start(number)}>"Play voyage {number}"</button>
    <button on.click={voyage.start_todays()}>"Play today's voyage"</button>
  } else {
    <button class="go" on.click={voyage.start_todays()}>"Play today's voyage"</button>
  }
  <button on.click={voyage.start_random()}>"Play a random voyage"</button>
  <label>
    <input
      type="checkbox"
      role="switch"
      checked={voyage.is_practice}
      on.change={voyage.set_practice(checked)}
    />
    "Practice with no countdown"
  </label>
  if saved.best_total > 0 {
    <p class="hint">"Your best voyage: {saved.best_total} of {top_total}"</p>
  }
  <Probe/>
  <Legend/>
}
