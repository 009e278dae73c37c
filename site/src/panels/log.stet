// The end of a voyage.
import fields { Fields }
import extra/data_table

import ../rules/levels { levels, top_total }
import ../rules/score { Score }
import ../voyage
import ../wording { rank_title }
import ./probe { Probe }
import ./share { Share }
import ./stars { Stars }

pub data Line { level_index: Size, score: Score }
pub Line is Fields

pub view ShipsLog() {
  <hgroup>
    <h2>{rank_title(voyage.total_score / levels.size)}</h2>
    <p>
      "Voyage {voyage.attempt.number}" if voyage.attempt.is_practice { ", with no countdown" }
    </p>
  </hgroup>
  <div class="row">
    <p class="total"><b>"{voyage.total_score}"</b>" of {top_total}"</p>
    if voyage.is_best_yet { <span class="badge success end">"Your best yet"</span> }
    if voyage.is_replay { <span class="badge warning end">"A replay: no record"</span> }
  </div>
  <Flares/>
  <Probe/>
  <button class="go" on.click={voyage.start_random()}>"Play another voyage"</button>
  <Share/>
}

view Flares() {
  live lines =
    voyage.log.entries.map(entry => Line { level_index: entry.level_index, score: entry.score })
  live columns = [
    data_table.column("flare", "Look back at a flare", has_data: false),
    data_table.column("stars", "Stars", has_data: false),
    data_table.column("score", "Score", sortable: false),
  ]
  live table = data_table.table(@lines, line => "{line.level_index}", @columns)

  <data_table.Table table={@table} label="Ship's log" cards={false} class="ledger">
    view cell(line, field) {
      match field {
        "flare" => <ReviewButton index={line.level_index}/>
        "stars" => <Stars score={line.score}/>
        else => "{line.score}"
      }
    }
  </data_table.Table>
}

view ReviewButton(index: Size) {
  <button class="link" aria-pressed={index == voyage.level_index} on.click={voyage.review(index)}>
    {levels[index].title}
  </button>
}
