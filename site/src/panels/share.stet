import browser
import icons { Icon }
import widgets/toasts

import ../rules/levels { top_total }
import ../voyage
import ../wording { manner }

pub view ShareButton() {
  <button on.click={await copy_challenge()}>
    <Icon name={icons.link}/>"Copy a challenge for a friend"
  </button>
}

fn copy_challenge() {
  link = "{window.location.origin}{window.location.pathname}?voyage={voyage.attempt.number}"
  how = manner(voyage.attempt.is_practice, voyage.is_replay)
  boast = "I scored {voyage.total_score} of {top_total} in Safest Spot on the Ship{how}."
  if await Clipboard.write("{boast} Try the same decks: {link}") {
    toasts.show("Copied your score, and a link to these decks.", kind: :success)
  } else {
    toasts.show("This browser wouldn't copy it. The link is {link}", kind: :error, duration: 0s)
  }
}
