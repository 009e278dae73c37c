// Playing by keyboard. These keys work while the deck has the focus. During an alarm they work
// wherever it is, since there's no time to tab back.
import page
import widgets/shortcuts { Command }

import ./cast { character }
import ./controls
import ./game
import ./rules/arrows { Arrow }

pub type Order = step(Arrow) | select(member: Size) | send | send_back | brace | go_on

// As a constant, this would stop app.stet's claims from being proved.
live standing_commands: List<Command<Order>> = [
  Command { id: :step(:left), label: "Point left", keys: "left" },
  Command { id: :step(:right), label: "Point right", keys: "right" },
  Command { id: :step(:up), label: "Point up", keys: "up" },
  Command { id: :step(:down), label: "Point down", keys: "down" },
  Command { id: :send, label: "Hide here", keys: "enter" },
  Command { id: :send_back, label: "Send back", keys: "u" },
  Command { id: :brace, label: "Brace early", keys: "b" },
  Command { id: :go_on, label: "Next flare", keys: "n" },
]

pub live commands = @standing_commands + List.filled_by(game.round.crew.size, select_command)

var listener = shortcuts.Listener()

fn select_command(member: Size) -> Command<Order> {
  Command { id: :select(member), label: "Select {character(member).label}", keys: "{member + 1}" }
}

pub fn press(event: KeyEvent) {
  if not game.is_alarm_on and not page.exists("#deck:focus") { return }
  if event.key is "Enter" | " " and page.exists("button:focus") { return }

  // Space would scroll the deck out of sight in the middle of a countdown.
  if event.key == " " and game.is_alarm_on { event.prevent_default() }
  order = @listener.press(event, @commands) else return
  if game.is_alarm_on { Window.focus("deck") }
  match order {
    :step(arrow) => game.step_cursor(arrow)
    :select(member) => game.select(member)
    :send => if not event.repeat and game.cursor is some(cell) { game.send_selected(cell) }
    :send_back => if not event.repeat { game.send_back(game.selected) }
    :brace => game.end_warning()
    :go_on => controls.go_on()
  }
}
