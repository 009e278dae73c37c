// The end of a voyage.
import fields { Fields }
import extra/data_table

import ../controls
import ../rules/levels { levels, top_total }
import ../rules/score { Score }
import ../stored/best
import ../voyage
import ../wording { after_number, rank_title }
import ./probe { Probe }
import ./results { Comparisons }
import ./share { Share }
import ./stars { Stars }
import ./contest { FlareWinner, RivalCrew, VoyageWinner }
import ./legend { Legend }

pub data Line { level_index: Size, score: Score }
pub Line is Fields

pub view ShipsLog() {
  live is_best_yet = voyage.attempt.is_record and voyage.total_score >= best.total

  <hgroup>
    <h2>{rank_title(voyage.total_score / levels.size)}</h2>
    <p>"Voyage {voyage.attempt.number}{after_number(voyage.manner)}"</p>
  </hgroup>
  <div class="row">
    <p class="total"><b>"{voyage.total_score}"</b>" of {top_total}"</p>
    if @is_best_yet { <span class="badge success end">"Your best yet"</span> }
    if voyage.is_replay { <span class="badge warning end">"A replay: no record"</span> }
  </div>
  <VoyageWinner/>
  <Share/>
  <Flares/>
  <button class="go" on.click={controls.start_random()}>"Play another voyage"</button>
  <Probe/>
  <section id="look-back" aria-label="Looking back">
    <h3>"Flare {voyage.level_index + 1}: {voyage.level.title}"</h3>
    <FlareWinner/>
    <Comparisons/>
    <RivalCrew/>
  </section>
  <Legend/>
}

view Flares() {
  live lines =
    voyage.log.entries.map(entry => Line { level_index: entry.level_index, score: entry.score })
  live columns = log_columns(has_rival: voyage.rival is not none)
  live table = data_table.table(@lines, line => "{line.level_index}", @columns)

  <data_table.Table table={@table} label="Ship's log" cards={false} class="ledger flares">
    view cell(line, field) {
      match field {
        "flare" => <ReviewButton index={line.level_index}/>
        "stars" => <Stars score={line.score}/>
        "rival" => <RivalScore index={line.level_index}/>
        "winner" => <WinnerName index={line.level_index}/>
        else => "{line.score}"
      }
    }
  </data_table.Table>
}

fn log_columns(has_rival: Bool) -> List<data_table.Column> {
  [
    data_table.column("flare", "Look back at a flare", has_data: false),
    data_table.column("stars", "Stars", hidden: has_rival, has_data: false),
    data_table.column("score", if has_rival { "You" } else { "Score" }, sortable: false),
    data_table.column("rival", "Rival", hidden: not has_rival, numeric: true, has_data: false),
    data_table.column("winner", "Winner", hidden: not has_rival, numeric: true, has_data: false),
  ]
}

view RivalScore(index: Size) {
  if voyage.duels.get(index) is some(duel) { "{duel.theirs.score}" }
}

view WinnerName(index: Size) {
  rival = voyage.rival else return
  duel = voyage.duels.get(index) else return

  match duel.winner() {
    :me => "You"
    :rival => <bdi>{rival.name()}</bdi>
    :neither => "Draw"
  }
}

view ReviewButton(index: Size) {
  <button class="link" aria-pressed={index == voyage.level_index} on.click={look_back(index)}>
    {levels[index].title}
  </button>
}

fn look_back(index: Size) {
  voyage.review(index)
  Window.scroll_into_view("look-back")
}
