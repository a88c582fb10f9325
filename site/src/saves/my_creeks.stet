// The save that has My creeks and their stars, which every tab shares.
//
// The save is in one of two states, and in each just one listener hears the other tabs.
// - Usually the list is what the browser has. The slot then takes in another tab's save by itself.
// - After a failed save, the list has changes that the browser lacks. The slot then ignores the
//   other tabs, and refuses to save over their work, so `merge_with_other_tab` joins the two.
import storage
import ../playing
import ../rules/shelf { Kept, Shelf }
import ../rules/stars { Star }
import ./failures

const storage_key = "pogo-creeks"

live slot = storage.slot(
  storage_key,
  Shelf(),
  from_text: Shelf.read,
  shows_notice: false,
  on.outside_change: playing.follow_my_creeks(),
)

// My creeks as they're listed, with any changes that the browser has refused to save.
pub live shelf = @slot.value

pub fn is_saved(kept: Kept) -> Bool { (@left_in_storage else @shelf).creeks.has(kept) }

// These two fail with a Refusal, and change nothing, if the creek can't be one of My creeks. A
// creek that's listed but was never saved gives way to the next try at saving its stones.
pub fn add(kept: Kept) {
  is_retry = @shelf.name_of(kept.code) is some(name) and not is_saved(Kept { ..kept, name })
  change(it => if is_retry { it.replace(kept.code, kept) } else { it.add(kept) })
}

pub fn replace(replaced: Str, kept: Kept) { change(it => it.replace(replaced, kept)) }

pub fn delete(code: Str) { change(it => it.delete(code)) }

pub fn record(finished: Str, won: [Star]) { change(it => it.record(finished, won)) }

fn change<E>(make_change: pure fn(edit Shelf) fails E) fails E {
  @slot.change(make_change)
  note_outcome()
}

// The rest of this file is for a save that fails.

// What the browser still has after a failed save. This is none while it has the whole list.
var left_in_storage: Shelf? = none

live other_tabs = storage.watch(storage_key, on.outside_change: merge_with_other_tab())

fn note_outcome() {
  failures.report(:my_creeks, @slot.has_failed)
  @left_in_storage = if @slot.has_failed { read_storage() } else { none }
}

// The other tab may be where the player has made room, so this tries the unsaved changes again.
fn merge_with_other_tab() {
  before = @left_in_storage else return
  theirs = read_storage()
  if theirs == before { return }
  @slot.set(theirs.with_changes(from: before, to: @shelf))
  note_outcome()
  playing.follow_my_creeks()
}

fn read_storage() -> Shelf {
  Shelf.read(Storage.get(:local, storage_key) else return Shelf()) else Shelf()
}
