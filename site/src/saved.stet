// What the browser remembers between visits.
import format { Flat }
import json { Json }
import storage

import ./rules/bookmark { Bookmark }
import ./rules/challenge { Challenge }
import ./rules/name { tidy_name }
import ./rules/rival { Rival }
import ./rules/seen { Seen }

data Saved { best_total: u16 = 0, is_muted: Bool = false, name: Text = "" }
Saved is Json

const slot_key = "safest-spot"

live slot = storage.slot(slot_key, Saved {})

// The kept voyage counts by itself, since the browser may have had room for it and not its record.
pub live best_total = max(@slot.value.best_total, @bookmark?.total_for_record() else 0)
pub live is_muted = @slot.value.is_muted
pub live name = @slot.value.name

// Once a save has failed, the slot shows what it couldn't store, and stops hearing other tabs.
fn under_slot() -> Saved {
  text = Storage.get(:local, slot_key) else return Saved {}
  json.try_decode<Saved>(text) else Saved {}
}

// Returns true if this beats the newest saved total, which this tab may not have heard of yet.
pub fn record_total(total: u16) -> Bool {
  if total <= @slot.value.best_total { return false }
  stored = under_slot().best_total
  @slot.change(it => {
    best = max(it.best_total, stored)
    it.best_total = max(best, total)
    total > best
  })
}

pub fn save_refused_record() {
  if not @slot.has_failed { return }
  (stored, best) = (under_slot(), @slot.value.best_total)
  if best <= stored.best_total { return }
  @slot.change(_ => {})

  // The slot goes on failing if another tab has saved since the refusal, so this goes round it.
  if @slot.has_failed {
    _ = Storage.set(:local, slot_key, json.encode(Saved { ..stored, best_total: best }))
  }
}

// There may be room by the time that the page is left, with no move to find that out.
task save_record_on_leaving {
  run while @slot.has_failed

  loop {
    await Window.wait_for(["visibilitychange", "pagehide"])
    save_refused_record()
  }
}

pub fn set_muted(is_on: Bool) { @slot.change(it => it.is_muted = is_on) }
pub fn set_name(typed: Str) { @slot.change(it => it.name = tidy_name(typed)) }

// The voyage has a key of its own, so that damage to it harms nothing else. It isn't in a slot,
// which would go on showing a move that the browser had refused to store.
pub const voyage_key = "safest-spot-voyage"

// The rival is stored beside the bookmark's fields, so the two change at once. The bookmark is read
// by itself, so it comes back whatever has happened to the rival.
data Kept { bookmark: Flat<Bookmark>, rival: Challenge? = none }
Kept is Json { is_saved = true }

// The voyage that the browser is keeping, and its rival.
pub var bookmark = if_possible(stored_bookmark())
pub var rival = rival_in(@bookmark, stored_challenge())

fn if_possible(stored: Bookmark?) -> Bookmark? {
  if (try stored).restore() is none { none } else { stored }
}

fn stored_bookmark() -> Bookmark? {
  json.try_decode<Bookmark>(try Storage.get(:local, voyage_key))
}

fn rival_in(voyage: Bookmark?, stored: Challenge?) -> Rival? {
  challenge = try stored
  if challenge.number == (try voyage).attempt.number { Rival.of(challenge) } else { none }
}

fn stored_challenge() -> Challenge? {
  json.try_decode<Kept>(try Storage.get(:local, voyage_key))?.rival
}

// Reads the kept voyage again, and returns true if another tab had changed it.
pub fn catch_up() -> Bool {
  (stored, challenge) = (stored_bookmark(), stored_challenge())
  if stored == @bookmark and challenge == @rival?.challenge() { return false }
  known = replace(edit @bookmark, if_possible(stored))
  known_rival = replace(edit @rival, rival_in(@bookmark, challenge))
  @bookmark != known or @rival != known_rival
}

// A refused record has the first claim on any room, and on any that the old voyage leaves behind.
pub fn keep(latest: Bookmark, against: Rival?) {
  save_refused_record()
  store_voyage(latest, against)
  save_refused_record()
}

fn store_voyage(latest: Bookmark, against: Rival?) {
  if @bookmark == latest and @rival == against { return }
  kept = Kept { bookmark: Flat(latest), rival: against?.challenge() }
  if Storage.set(:local, voyage_key, json.encode(kept)) {
    (@bookmark, @rival) = (latest, against)
  } else if @bookmark != latest {
    // Continuing from an older bookmark would give a second look at a flare.
    if Storage.set(:local, voyage_key, none) { (@bookmark, @rival) = (none, none) }
  }
}

// This isn't in a slot either, which stops hearing other tabs once a save has failed.
const seen_key = "safest-spot-seen"

var seen = stored_seen()
var seen_but_unsaved = Seen {}
live other_tabs = storage.watch(seen_key, on.outside_change: @seen = stored_seen())

fn stored_seen() -> Seen {
  text = Storage.get(:local, seen_key) else return Seen {}
  json.try_decode<Seen>(text) else Seen {}
}

pub fn has_seen(number: Int, level_index: Size) -> Bool {
  @seen.has(number, level_index)
    or @seen_but_unsaved.has(number, level_index)
    or (@bookmark is some(kept) and kept.has_shown(number, level_index))
}

// Returns true if any tab had shown this flare already, even one that this tab hasn't heard from.
pub fn mark_seen(number: Int, level_index: Size) -> Bool {
  @seen = stored_seen()
  was_seen = has_seen(number, level_index)
  @seen.add(number, level_index)
  if not Storage.set(:local, seen_key, json.encode(@seen)) {
    @seen_but_unsaved.add(number, level_index)
  }

  was_seen
}
