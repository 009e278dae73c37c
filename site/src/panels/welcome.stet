// The first screen. The deck beside it is already solved, so that it explains the game.
import ../rules/levels { top_total }
import ../saved
import ../voyage
import ./legend { Legend }
import ./probe { Probe }

pub view Welcome() {
  live can_continue = saved.bookmark is some(kept) and kept.stage is not :finished
  var todays_number = voyage.todays_number()

  task follow_the_date {
    loop {
      await sleep(1s)
      @todays_number = voyage.todays_number()
    }
  }

  <p class="lead">
    "A solar flare is coming, and you have " <b>"ten seconds"</b> " to hide the crew. "
    "Every meter of water halves a beam, so look for tiles where the tanks line up."
  </p>
  if @can_continue and saved.bookmark is some(kept) {
    <button class="go" on.click={voyage.resume()}>
      "Continue voyage {kept.attempt.number} at flare {kept.logged.size + 1}"
    </button>
  }
  if voyage.invitation is some(number) {
    <button class.go={not @can_continue} on.click={voyage.start(number)}>
      "Play voyage {number}"
    </button>
    <ReplayNote number={number} name="Voyage {number}"/>
  }
  <button
    class.go={not @can_continue and voyage.invitation is none}
    on.click={voyage.start_todays()}
  >
    "Play today's voyage"
  </button>
  <ReplayNote number={@todays_number} name="Today's voyage"/>
  <button on.click={voyage.start_random()}>"Play a random voyage"</button>
  if not @can_continue and saved.bookmark is some(kept) {
    <button on.click={voyage.resume()}>"Open the log of voyage {kept.attempt.number}"</button>
  }
  <label>
    <input
      type="checkbox"
      role="switch"
      checked={voyage.wants_practice}
      on.change={voyage.set_practice(checked)}
    />
    "Practice with no countdown"
  </label>
  if saved.best_total > 0 {
    <p class="hint">"Your best voyage: {saved.best_total} of {top_total}"</p>
  }
  <Probe/>
  <Legend/>
}

view ReplayNote(number: Int, name: Str) {
  if saved.has_seen(number, 0) {
    <p class="replay">"{name} would be a replay, and set no record."</p>
  }
}
