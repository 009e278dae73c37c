import ./game
import ./panels/briefing { AlarmButton, Briefing }
import ./panels/log { ShipsLog }
import ./panels/results { Results }
import ./panels/warning { Warning }
import ./rules/levels { levels }
import ./stage { Stage }
import ./voyage

view Page() {
  <main class="game dark">
    <div class="stage">
      <Stage/>
      if game.phase == :briefing { <AlarmButton/> }
    </div>
    <div class="panel">
      <h1>"Safest Spot on the Ship"</h1>
      match voyage.screen {
        :flare => <Flare/>
        :log => <ShipsLog/>
      }
    </div>
  </main>
}

view Flare() {
  <hgroup>
    <h2>{voyage.level.title}</h2>
    <p>"Flare {voyage.level_index + 1} of {levels.size}"</p>
  </hgroup>
  match game.phase {
    :briefing => <Briefing/>
    :opening | :warning | :strike => <Warning/>
    :results => <Results/>
  }
}
