// The mute button and the player's name. They share a slot with the best total, which is
// best.stet's to read and write.
import json { Json }
import storage

import ../rules/name { tidy_name }

pub data Saved { best_total: u16 = 0, is_muted: Bool = false, name: Text = "" }
pub Saved is Json

pub const key = "safest-spot"

pub live slot = storage.slot(key, Saved {})

pub live is_muted = @slot.value.is_muted
pub live name = @slot.value.name

pub fn set_muted(is_on: Bool) { @slot.change(it => it.is_muted = is_on) }
pub fn set_name(typed: Str) { @slot.change(it => it.name = tidy_name(typed)) }
