// What the browser remembers between visits.
import json { Json }
import storage

data Saved { best_total: u16 = 0 }
Saved is Json

live slot = storage.slot("safest-spot", Saved {})

pub live best_total = @slot.value.best_total

pub fn record_total(total: u16) {
  @slot.change(it => it.best_total = max(it.best_total, total))
}
