// The panel while the crew are hiding.
import ../cast { character }
import ../game
import ./portrait { Portrait }

pub view Warning() {
  <div class="roster" role="group" aria-label="Crew">
    for member in 0..game.round.crew.size {
      <button aria-pressed={member == game.selected} on.click={game.select(member)}>
        <Portrait who={character(member)} mood={:worried}/>
        {character(member).label}
      </button>
    }
  </div>
  <p class="notice" role="status">{game.notice}</p>
}
