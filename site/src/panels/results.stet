// The panel after a flare, which compares the crew's spots with the best ones.
import ../game
import ../wording { units }
import ./legend { Legend }

pub view Results() {
  <dl class="figures">
    <div><dt>"Crew's dose"</dt><dd>{units(game.outcome.crew_dose)}</dd></div>
    <div><dt>"Best possible"</dt><dd>{units(game.outcome.best_dose)}</dd></div>
    <div><dt>"Score"</dt><dd>"{game.outcome.score}"</dd></div>
  </dl>
  <Legend/>
}
