// What the browser remembers between visits.
import json { Json }
import storage

data Saved { best_total: u16 = 0, is_muted: Bool = false }
Saved is Json

live slot = storage.slot("safest-spot", Saved {})

pub live best_total = @slot.value.best_total
pub live is_muted = @slot.value.is_muted

pub fn record_total(total: u16) {
  @slot.change(it => it.best_total = max(it.best_total, total))
}

pub fn set_muted(is_on: Bool) { @slot.change(it => it.is_muted = is_on) }
