// The panel while the crew are hiding.
import ../cast { character }
import ../game
import ./portrait { Portrait }

pub view Warning() {
  live is_open = game.phase == :warning

  <Countdown/>
  <div class="roster" role="group" aria-label="Crew">
    for member in 0..game.round.crew.size {
      <button
        disabled={not @is_open}
        aria-pressed={member == game.selected}
        on.click={
          game.select(member)
          Window.focus("deck")
        }
      >
        <Portrait who={character(member)} mood={:worried}/>
        {character(member).label}
      </button>
    }
  </div>
  <p class="notice" role="status">{game.notice}</p>
  <button class="go" disabled={not @is_open} on.click={game.end_warning()}>"Brace now"</button>
}

view Countdown() {
  if game.phase == :strike {
    <p class="countdown urgent" role="timer">"Flare!"</p>
  } else if game.has_countdown {
    <p class="countdown" class.urgent={game.seconds_left <= 3} role="timer">
      "{game.seconds_left}"
    </p>
  } else {
    <p class="countdown" role="timer">"∞"</p>
  }
}
