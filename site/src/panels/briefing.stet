// The calm before a flare. The shutters are closed, so there's no way to study the deck early.
import widgets/shortcuts

import ../cast { character }
import ../controls
import ../game
import ../keys
import ../rules/play { warning_seconds }
import ../voyage
import ./portrait { Portrait }

// This sits on the shutters, so that the pointer is already over the deck when they open.
pub view AlarmButton() {
  <div class="overlay">
    <div class="lineup">
      for member in 0..game.round.crew.size {
        <Portrait who={character(member)} mood={:cheerful}/>
      }
    </div>
    <button class="go" autofocus on.click={controls.sound_alarm()}>"Open the shutters"</button>
  </div>
}

pub view Briefing() {
  <p class="lead">{voyage.level.advice}</p>
  if voyage.is_replay {
    <p class="replay">"This is a replay, so it sets no record."</p>
  }
  <dl class="figures">
    <div><dt>"Crew"</dt><dd>"{game.round.crew.size}"</dd></div>
    <div><dt>"Beams"</dt><dd>"{game.round.deck.beams.size}"</dd></div>
    <div>
      <dt>"Seconds"</dt>
      <dd>
        if game.has_countdown { "{warning_seconds.to_fixed(0)}" } else { "∞" }
      </dd>
    </div>
  </dl>
  <p class="hint">
    "Pick a floor tile for each of the crew in turn, or drag them. The number on each sun is that "
    "beam's strength, and every meter of water halves it. Tiles are a meter apart."
  </p>
  <p class="hint">"Leaving everyone where they are scores 0, and the best spots score 100."</p>
  <details class="wide-only">
    <summary>"Keys"</summary>
    <shortcuts.Sheet commands={keys.commands}/>
  </details>
}
