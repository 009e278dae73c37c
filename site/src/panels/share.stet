import browser
import icons { Icon }
import widgets/toasts

import ../rules/challenge { Challenge }
import ../rules/levels { top_total }
import ../rules/link { query_for }
import ../rules/name { longest_name, tidy_name }
import ../stored/settings
import ../voyage
import ../wording { after_total }

pub view Share() {
  var name = settings.name

  // The field shows the tidied name only once it's left, so that a space can be typed.
  <label class="signature">
    "Your name"
    <input
      placeholder="Optional, up to {longest_name} characters"
      autocomplete="nickname"
      dir="auto"
      value={edit @name}
      on.input={settings.set_name(value)}
      on.change={@name = tidy_name(value)}
    />
  </label>
  <button on.click={await copy_challenge(@name)}>
    <Icon name={icons.link}/>"Copy a challenge for a friend"
  </button>
}

fn copy_challenge(name: Str) {
  query = query_for(Challenge(voyage.attempt, voyage.log, name))
  link = "{window.location.origin}{window.location.pathname}?{query}"
  how = after_total(voyage.manner)
  boast = "I scored {voyage.total_score} of {top_total} in Safest Spot on the Ship{how}."
  if await Clipboard.write("{boast} Try the same decks: {link}") {
    toasts.show("Copied your score, and a link to play against your crew.", kind: :success)
  } else {
    toasts.show("This browser wouldn't copy it. The link is {link}", kind: :error, duration: 0s)
  }
}
