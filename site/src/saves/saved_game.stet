// The save that has the numbered creeks' stars, and the creek that a reload opens.
import storage
import ../rules/levels { LevelId, LevelNumber }
import ../rules/progress { Progress }
import ../rules/stars { Star }
import ./failures

live slot = storage.slot("pogo-progress", Progress {}, shows_notice: false)

pub live progress = @slot.value

fn change(make_change: pure fn(edit Progress)) {
  @slot.change(make_change)
  failures.report(:saved_game, @slot.has_failed)
}

pub fn record(finished: LevelNumber, won: [Star]) { change(it => it.record(finished, won)) }

pub fn remember(opened: LevelId) {
  had_failed = @slot.has_failed
  change(it => it.open(opened))

  // The slot doesn't write a change that only undoes a failed one, though another tab may have
  // saved a different creek meanwhile.
  if had_failed and not @slot.has_failed { change(it => it.open(opened)) }
}
