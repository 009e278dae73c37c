import ./game
import ./panels/briefing { AlarmButton, Briefing }
import ./panels/results { Results }
import ./panels/warning { Warning }
import ./rules/levels { levels }
import ./stage { Stage }

view Page() {
  <main class="game dark">
    <div class="stage">
      <Stage/>
      if game.phase == :briefing { <AlarmButton/> }
    </div>
    <div class="panel">
      <h1>"Safest Spot on the Ship"</h1>
      <Flare/>
    </div>
  </main>
}

view Flare() {
  <hgroup>
    <h2>{game.level.title}</h2>
    <p>"Flare {game.level_index + 1} of {levels.size}"</p>
  </hgroup>
  match game.phase {
    :briefing => <Briefing/>
    :opening | :warning | :strike => <Warning/>
    :results => <Results/>
  }
}
