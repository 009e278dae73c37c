// The panel after a flare, which compares the crew's spots with the best ones.
import extra/data_table

import ../cast { character, mood_after }
import ../controls
import ../game
import ../rules/comparison { Comparison, Spot, compare }
import ../voyage
import ../wording { units, verdict }
import ./contest { FlareWinner, RivalCrew }
import ./legend { Legend }
import ./portrait { Portrait }
import ./probe { Probe }
import ./stars { Stars }

pub view Results() {
  <p class="verdict" role="status">
    <Stars score={game.outcome.score}/>{verdict(game.outcome.score)}
  </p>
  <dl class="figures">
    <div><dt>"Crew's dose"</dt><dd>{units(game.outcome.crew_dose)}</dd></div>
    <div><dt>"Best possible"</dt><dd>{units(game.outcome.best_dose)}</dd></div>
    <div><dt>"Score"</dt><dd>"{game.outcome.score}"</dd></div>
  </dl>
  <FlareWinner/>
  <button class="go" on.click={controls.go_on()}>
    if voyage.is_last_flare { "Finish the voyage" } else { "Next flare" }
  </button>
  <Comparisons/>
  <RivalCrew/>
  <Probe/>
  <Legend/>
}

pub view Comparisons() {
  live columns = [
    data_table.column("crew", "Crew", has_data: false),
    data_table.column("chosen", "Your spot", numeric: true, has_data: false),
    data_table.column("best", "Best spot", numeric: true, has_data: false),
    data_table.column("extra", "Extra", numeric: true, has_data: false),
  ]
  live table = data_table.table(compare(game.round), pair => "{pair.member}", @columns)

  <data_table.Table table={@table} label="Doses" cards={false} class="ledger spots">
    view cell(pair, field) {
      match field {
        "crew" => <Name pair={pair}/>
        "chosen" => <SpotDose spot={pair.chosen}/>
        "best" => <SpotDose spot={pair.best} is_best={true}/>
        else => <span class.perfect={pair.extra_dose() == 0}>"+{units(pair.extra_dose())}"</span>
      }
    }
  </data_table.Table>
}

view Name(pair: Comparison) {
  <span class="who">
    <Portrait who={character(pair.member)} mood={mood_after(pair.chosen.dose)}/>
    {character(pair.member).label}
  </span>
}

view SpotDose(spot: Spot, is_best: Bool = false) {
  <span class="spot" class.best={is_best}>"{spot.cell.name()} " <b>{units(spot.dose)}</b></span>
}
