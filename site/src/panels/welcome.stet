// The first screen. The deck beside it is already solved, so that it explains the game.
import ../controls
import ../rules/levels { top_total }
import ../rules/rival { Rival }
import ../stored/best
import ../stored/kept
import ../stored/sightings
import ../wording { Manner, after_total }
import ./legend { Legend }
import ./probe { Probe }

pub view Welcome() {
  live can_continue = kept.bookmark is some(bookmark) and bookmark.stage is not :finished
  var todays_number = controls.todays_number()

  task follow_the_date {
    loop {
      await sleep(1s)
      @todays_number = controls.todays_number()
    }
  }

  <p class="lead">
    "A solar flare is coming, and you have " <b>"ten seconds"</b> " to hide the crew. "
    "Every meter of water halves a beam, so look for tiles where the tanks line up."
  </p>
  if @can_continue and kept.bookmark is some(bookmark) {
    <button class="go" on.click={controls.resume()}>
      "Continue voyage {bookmark.attempt.number} at flare {bookmark.logged.size + 1}"
    </button>
  }
  match controls.invitation {
    :nothing => {}
    :voyage(number) => <LinkedVoyage number={number} is_main={not @can_continue}/>
    :challenge(rival) => <ChallengeOffer rival={rival} is_main={not @can_continue}/>
    :damaged(surviving) => {
      <p class="damaged">"This challenge is damaged. Ask your friend to send it again."</p>
      if surviving is some(number) {
        <LinkedVoyage number={number} is_main={not @can_continue}/>
      }
    }
  }
  <button
    class.go={not @can_continue and controls.invitation is :nothing | :damaged(none)}
    on.click={controls.start_todays()}
  >
    "Play today's voyage"
  </button>
  <ReplayNote number={@todays_number} name="Today's voyage"/>
  <button on.click={controls.start_random()}>"Play a random voyage"</button>
  if not @can_continue and kept.bookmark is some(bookmark) {
    <button on.click={controls.resume()}>"Open the log of voyage {bookmark.attempt.number}"</button>
  }
  <label>
    <input
      type="checkbox"
      role="switch"
      checked={controls.wants_practice}
      on.change={controls.set_practice(checked)}
    />
    "Practice with no countdown"
  </label>
  if best.total > 0 {
    <p class="hint">"Your best voyage: {best.total} of {top_total}"</p>
  }
  <Probe/>
  <Legend/>
}

view LinkedVoyage(number: Int, is_main: Bool) {
  <button class.go={is_main} on.click={controls.start(number)}>"Play voyage {number}"</button>
  <ReplayNote number={number} name="Voyage {number}"/>
}

view ChallengeOffer(rival: Rival, is_main: Bool) {
  number = rival.number()
  how = after_total(Manner(rival.is_practice(), rival.is_replay()))

  <p class="challenge">
    <bdi>{rival.name()}</bdi> " scored " <b>"{rival.total_score()}"</b>
    " of {top_total}{how}."
  </p>
  if kept.bookmark is some(bookmark) and bookmark.attempt.number == number {
    <button on.click={controls.resume(newcomer: rival)}>
      <span>
        "Bring " <bdi>{rival.name()}</bdi> " into your voyage"
        if kept.rival is some(earlier) and earlier != rival {
          ", in place of " <bdi>{earlier.name()}</bdi>
        }
      </span>
    </button>
  }
  <button class.go={is_main} on.click={controls.start(number, against: rival)}>
    <span>"Play voyage {number} against " <bdi>{rival.name()}</bdi></span>
  </button>
  <ReplayNote number={number} name="Voyage {number}"/>
}

view ReplayNote(number: Int, name: Str) {
  if sightings.has_seen(number, 0) {
    <p class="replay">"{name} would be a replay, and set no record."</p>
  }
}
