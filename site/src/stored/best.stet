// The player's best total. It's written in two ways, and neither ever lowers it:
// - `save_record_of`, whenever a voyage is kept, replaced or given up.
// - `save_refused_record`, if the browser refused that, whenever there may be room again: as a
//   voyage is kept or given up, and as the tab is hidden or left.
import json

import ../rules/bookmark { Bookmark }
import ./kept
import ./settings { Saved }

// The kept voyage counts by itself, since the browser may have had room for it and not its record.
pub live total = max(@in_slot, kept.bookmark?.total_for_record() else 0)

// The slot can be ahead of what's in storage, since it shows what the browser refused. It can also
// be behind, since it hears no other tab after a refusal, or while its own is frozen.
live in_slot = settings.slot.value.best_total

fn in_storage() -> Saved {
  text = Storage.get(:local, settings.key) else return Saved {}
  json.try_decode<Saved>(text) else Saved {}
}

// Saves the highest of this total, the slot's and storage's. Returns true if this one beat both.
fn save_highest(offered: u16) -> Bool {
  stored = in_storage().best_total
  settings.slot.change(it => {
    to_beat = max(it.best_total, stored)
    it.best_total = max(to_beat, offered)
    offered > to_beat
  })
}

// Returns true if this voyage has just set a record, even one that the browser refuses.
pub fn save_record_of(voyage: Bookmark) -> Bool {
  voyage.total_for_record() is some(offered) and save_if_higher(offered)
}

fn save_if_higher(offered: u16) -> Bool { offered > @in_slot and save_highest(offered) }

pub fn save_refused_record() {
  if not settings.slot.has_failed { return }
  (stored, refused) = (in_storage(), @in_slot)
  if refused <= stored.best_total { return }
  _ = save_highest(refused)

  // The slot goes on failing if another tab has saved since the refusal, so this goes round it.
  if settings.slot.has_failed {
    _ = Storage.set(:local, settings.key, json.encode(Saved { ..stored, best_total: refused }))
  }
}

// There may be room by the time that the page is left, with no move to find that out.
task save_record_on_leaving {
  run while settings.slot.has_failed

  loop {
    await Window.wait_for(["visibilitychange", "pagehide"])
    save_refused_record()
  }
}
