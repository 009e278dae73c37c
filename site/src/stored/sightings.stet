// Which flares this browser has shown, in any tab.
import json
import storage

import ../rules/seen { Seen }
import ./kept

// This isn't in a slot, which stops hearing other tabs once a save has failed.
const key = "safest-spot-seen"

var seen = stored_seen()
var seen_but_unsaved = Seen {}
live other_tabs = storage.watch(key, on.outside_change: @seen = stored_seen())

fn stored_seen() -> Seen {
  text = Storage.get(:local, key) else return Seen {}
  json.try_decode<Seen>(text) else Seen {}
}

pub fn has_seen(number: Int, level_index: Size) -> Bool {
  @seen.has(number, level_index)
    or @seen_but_unsaved.has(number, level_index)
    or (kept.bookmark is some(voyage) and voyage.has_shown(number, level_index))
}

// Returns true if any tab had shown this flare already, even one that this tab hasn't heard from.
pub fn mark_seen(number: Int, level_index: Size) -> Bool {
  @seen = stored_seen()
  was_seen = has_seen(number, level_index)
  @seen.add(number, level_index)
  if not Storage.set(:local, key, json.encode(@seen)) { @seen_but_unsaved.add(number, level_index) }

  was_seen
}
