import browser
import icons { Icon }
import widgets/toasts

import ../rules/levels { top_total }
import ../voyage

pub view ShareButton() {
  <button on.click={await copy_challenge()}>
    <Icon name={icons.link}/>"Copy a challenge for a friend"
  </button>
}

fn copy_challenge() {
  link = "{window.location.origin}{window.location.pathname}?voyage={voyage.attempt.number}"
  pace = if voyage.attempt.is_practice { ", with no countdown" } else { "" }
  replay = if voyage.is_replay { ", on a replay" } else { "" }
  boast = "I scored {voyage.total_score} of {top_total} in Safest Spot on the Ship{replay}{pace}."
  if await Clipboard.write("{boast} Try the same decks: {link}") {
    toasts.show("Copied your score, and a link to these decks.", kind: :success)
  } else {
    toasts.show("This browser wouldn't copy it. The link is {link}", kind: :error, duration: 0s)
  }
}
