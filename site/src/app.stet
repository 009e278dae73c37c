import icons { Icon }
import widgets/dialog
import widgets/toasts

import ./controls
import ./deck_canvas { DeckCanvas }
import ./game
import ./keys
import ./leaving
import ./panels/briefing { AlarmButton, Briefing }
import ./panels/log { ShipsLog }
import ./panels/results { Results }
import ./panels/warning { Warning }
import ./panels/welcome { Welcome }
import ./rules/bookmark { Bookmark }
import ./rules/levels { levels }
import ./rules/logbook { Logbook }
import ./rules/play { Play }
import ./rules/rival { Rival }
import ./rules/round { Round }
import ./rules/shipyard
import ./stored/best
import ./stored/kept
import ./stored/settings
import ./stored/sightings
import ./tabs
import ./voyage

// No handler can go round the clock to move someone. The first screen's example is never played.
claim never uses Round.send except [Play.send, shipyard.solved_example]

// A new warning comes only with a new voyage, once the last flare has been logged, or from a
// bookmark.
claim never uses Play.new except [voyage.brief, Bookmark.restore]
claim never uses game.resume except [voyage.resume]
claim never uses voyage.resume except [controls.resume]
claim before voyage.brief(_) { Logbook.new called or Logbook.record returned true }

// No shutters open without that being remembered.
claim before Play.open_shutters(_) { sightings.mark_seen called }

// A tab looks for another's changes before it keeps its own voyage.
claim before kept.store(_, _) { tabs.is_overtaken returned false }

// The only total that's saved as a record is one that the rules allow.
claim before best.save_if_higher(total) {
  any Bookmark.total_for_record returned allowed { allowed == total }
}

claim never uses best.save_highest except [best.save_if_higher, best.save_refused_record]

// A rival's spots leave it only for storage, or in the flares that have struck.
claim never uses Rival.challenge except [kept.store, kept.catch_up]

view Page() {
  <main class="game dark" on.keydown={keys.press(event)}>
    <div class="deck-area">
      <DeckCanvas/>
      if game.phase == :briefing { <AlarmButton/> }
    </div>
    <div class="panel">
      <Masthead/>
      match voyage.screen {
        :welcome => <Welcome/>
        :flare => <Flare/>
        :log => <ShipsLog/>
      }
    </div>
    <dialog.ConfirmDialog/>
    <toasts.ToastList/>
  </main>
}

view Masthead() {
  <header class="masthead" class.large={voyage.screen == :welcome}>
    <h1>"Safest Spot on the Ship"</h1>
    if voyage.screen != :welcome {
      <button class="ghost icon" aria-label="Back to the start" on.click={leaving.go_home()}>
        <Icon name={icons.house}/>
      </button>
    }
    <button
      class="ghost icon"
      aria-label="Mute"
      aria-pressed={settings.is_muted}
      on.click={settings.set_muted(not settings.is_muted)}
    >
      <Icon name={if settings.is_muted { icons.volume_x } else { icons.volume_2 }}/>
    </button>
  </header>
}

view Flare() {
  <hgroup>
    <h2>{voyage.level.title}</h2>
    <p>"Flare {voyage.level_index + 1} of {levels.size}"</p>
  </hgroup>
  match game.phase {
    :briefing => <Briefing/>
    :opening | :warning | :strike => <Warning/>
    :results => <Results/>
  }
}
