// The sums behind the dose in the cell that's being pointed at.
import ../game
import ../paint/flare { beam_color }
import ../rules/reading { readings }
import ../wording { units, water_sum }

pub view Probe() {
  cell = game.cursor else return

  <section class="probe" aria-label="How the dose adds up">
    <header>
      <h3>"Dose in {cell.name()}"</h3>
      <small>"Point at any tile"</small>
      <b>{units(game.deck.dose(cell))}</b>
    </header>
    <ul>
      for index, reading in readings(game.deck, cell) key index {
        <li>
          <span class="sun" style.background-color={beam_color(index)}>
            "{reading.beam.strength}"
          </span>
          <span class="water">{water_sum(reading.layers)}</span>
          <b>{units(reading.dose)}</b>
        </li>
      }
    </ul>
  </section>
}
