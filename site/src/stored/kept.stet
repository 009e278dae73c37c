// The one voyage that the browser keeps, and its rival.
import format { Flat }
import json { Json }

import ../rules/bookmark { Bookmark }
import ../rules/challenge { Challenge }
import ../rules/rival { Rival }

// The voyage has a key of its own, so that damage to it harms nothing else. It isn't in a slot,
// which would go on showing a move that the browser had refused to store.
pub const key = "safest-spot-voyage"

// The rival is stored beside the bookmark's fields, so the two change at once. The bookmark is read
// by itself, so it comes back whatever has happened to the rival.
data Kept { bookmark: Flat<Bookmark>, rival: Challenge? = none }
Kept is Json { is_saved = true }

// These are as this tab last read or wrote them.
pub var bookmark = if_possible(stored_bookmark())
pub var rival = rival_in(@bookmark, stored_challenge())

fn if_possible(stored: Bookmark?) -> Bookmark? {
  if (try stored).restore() is none { none } else { stored }
}

fn stored_bookmark() -> Bookmark? { json.try_decode<Bookmark>(try Storage.get(:local, key)) }

fn rival_in(voyage: Bookmark?, stored: Challenge?) -> Rival? {
  challenge = try stored
  if challenge.number == (try voyage).attempt.number { Rival.of(challenge) } else { none }
}

fn stored_challenge() -> Challenge? { json.try_decode<Kept>(try Storage.get(:local, key))?.rival }

// Reads the kept voyage again, and returns true if another tab had changed it.
pub fn catch_up() -> Bool {
  (stored, challenge) = (stored_bookmark(), stored_challenge())
  if stored == @bookmark and challenge == @rival?.challenge() { return false }
  known = replace(edit @bookmark, if_possible(stored))
  known_rival = replace(edit @rival, rival_in(@bookmark, challenge))
  @bookmark != known or @rival != known_rival
}

// If the browser refuses a new bookmark, this drops the old one.
pub fn store(latest: Bookmark, against: Rival?) {
  if @bookmark == latest and @rival == against { return }
  kept = Kept { bookmark: Flat(latest), rival: against?.challenge() }
  if Storage.set(:local, key, json.encode(kept)) {
    (@bookmark, @rival) = (latest, against)
  } else if @bookmark != latest {
    // Continuing from an older bookmark would give a second look at a flare.
    if Storage.set(:local, key, none) { (@bookmark, @rival) = (none, none) }
  }
}
