// The save that has the numbered creeks' stars, and the creek that a reload opens.
import storage
import ../rules/levels { LevelId, LevelNumber }
import ../rules/progress { Progress }
import ../rules/stars { Star }
import ./failures

live slot = storage.slot("pogo-progress", Progress {}, shows_notice: false)

pub live progress = @slot.value

fn change(make_change: pure fn(edit Progress)) {
  @slot.change(make_change)
  failures.report(:saved_game, @slot.has_failed)
}

pub fn record(finished: LevelNumber, won: [Star]) { change(it => it.record(finished, won)) }

pub fn remember(opened: LevelId) {
  change(it => match opened {
    :numbered(number) => it = Progress { ..it, level: number, built: none }
    :built(code) => it.built = copy code
  })
}
