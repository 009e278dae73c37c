// The panel while the crew are hiding.
import ../cast { character }
import ../game
import ./portrait { Portrait }

pub view Warning() {
  live is_open = game.phase == :warning

  <p class="countdown" class.urgent={game.phase == :strike or game.seconds_left <= 3} role="timer">
    if game.phase == :strike { "Flare!" } else { "{game.seconds_left}" }
  </p>
  <div class="roster" role="group" aria-label="Crew">
    for member in 0..game.round.crew.size {
      <button
        disabled={not @is_open}
        aria-pressed={member == game.selected}
        on.click={game.select(member)}
      >
        <Portrait who={character(member)} mood={:worried}/>
        {character(member).label}
      </button>
    }
  </div>
  <p class="notice" role="status">{game.notice}</p>
  <button class="go" disabled={not @is_open} on.click={game.end_warning()}>"Brace now"</button>
}
