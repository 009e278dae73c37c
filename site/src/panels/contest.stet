// How the player stands against the rival. With no rival, these views draw nothing.
import ../cast { character }
import ../rules/contest { Standing, Tally }
import ../rules/rival { Rival }
import ../voyage
import ../wording { Manner, after_played, units }

// Who won the flare on the screen, and both totals up to it.
pub view FlareWinner() {
  rival = voyage.rival else return
  duel = voyage.duel else return
  standing = Standing(voyage.duels[..voyage.level_index + 1])
  (my_dose, their_dose) = (units(duel.mine.dose), units(duel.theirs.dose))
  (mine, theirs) = (standing.mine.score, standing.theirs.score)

  <div class="contest flare-winner" role="status">
    <p>
      match duel.winner() {
        :me => { <b>"You win the flare"</b> ", by {my_dose} to {their_dose}." }
        :rival => {
          <b><bdi>{rival.name()}</bdi> " wins the flare"</b> ", by {their_dose} to {my_dose}."
        }
        :neither => { <b>"The flare is a draw"</b> ", at {my_dose} each." }
      }
    </p>
    <p>
      match standing.leader() {
        :me => "So far, you lead by {mine} to {theirs}."
        :rival => {
          "So far, " <bdi>{rival.name()}</bdi> " leads by {theirs} to {mine}."
        }
        :neither => "So far, it's {mine} each."
      }
    </p>
    <Manners rival={rival}/>
  </div>
}

// Who won the voyage, and why.
pub view VoyageWinner() {
  rival = voyage.rival else return
  standing = Standing(voyage.duels)

  <div class="contest voyage-winner">
    <p>
      match standing.winner() {
        :me => {
          <b>"You win the voyage"</b> " on {margin(standing.mine, standing.theirs)}."
        }
        :rival => {
          <b><bdi>{rival.name()}</bdi> " wins the voyage"</b>
          " on {margin(standing.theirs, standing.mine)}."
        }
        :neither => {
          <b>"The voyage is a draw"</b>
          ", at {standing.mine.score} each and a dose of {units(standing.mine.dose)} each."
        }
      }
    </p>
    <Manners rival={rival}/>
  </div>
}

fn margin(winner: Tally, loser: Tally) -> Text {
  if winner.score != loser.score { return "total score, by {winner.score} to {loser.score}" }
  "dose, by {units(winner.dose)} to {units(loser.dose)}, at {winner.score} each"
}

// This goes wherever a winner is named.
view Manners(rival: Rival) {
  <MannerNote name="You" manner={voyage.manner}/>
  <MannerNote name={rival.name()} manner={Manner(rival.is_practice(), rival.is_replay())}/>
}

view MannerNote(name: Str, manner: Manner) {
  how = after_played(manner) else return

  <p class="manner"><bdi>{name}</bdi> " played {how}."</p>
}

pub view RivalCrew() {
  rival = voyage.rival else return
  duel = voyage.duel else return

  <section class="rival-crew" aria-label="The rival's crew">
    <p>
      <bdi>{rival.name()}</bdi> "'s crew: dose " <b>{units(duel.theirs.dose)}</b>
      ", score " <b>"{duel.theirs.score}"</b>
    </p>
    <ul>
      for member, spot in duel.their_spots key member {
        <li>"{character(member).label} {spot.cell.name()} " <b>{units(spot.dose)}</b></li>
      }
    </ul>
  </section>
}
