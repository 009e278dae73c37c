// What the browser remembers between visits.
import json { Json }
import storage

data Saved { best_total: u16 = 0, is_muted: Bool = false }
Saved is Json

live slot = storage.slot("safest-spot", Saved {})

pub live best_total = @slot.value.best_total
pub live is_muted = @slot.value.is_muted

// Returns true if this beats the newest saved total, which this tab may not have heard of yet.
pub fn record_total(total: u16) -> Bool {
  if total <= @best_total { return false }
  @slot.change(it => {
    is_record = total > it.best_total
    if is_record { it.best_total = total }
    is_record
  })
}

pub fn set_muted(is_on: Bool) { @slot.change(it => it.is_muted = is_on) }
