// The creek that's being played: what it's called, where its stars go, and how a reload gets back
// to it. game.stet has the trip over it.
import ./links
import ./rules/layout { Flaw }
import ./rules/levels { Level }
import ./rules/shelf { Kept }
import ./rules/stars { Star, add_stars }
import ./saves/my_creeks
import ./saves/saved_game

pub var level = first_level()

// The stars that a built creek has given up since it was opened, which wait here until it's kept.
var waiting_stars: List<Star>? = none

// The creek as My creeks or a link would have it. This is none for a numbered one.
live built: Kept? = if @level.id is :built(code) { Kept { name: @level.name, code } } else { none }

// This is none unless the creek is one of My creeks.
live listed_name = if @built is some(kept) { my_creeks.shelf.name_of(kept.code) } else { none }

// The creek has to know its name already, since another tab may delete it at any time.
tested claim if @listed_name is some(name) { @level.name == name }

pub live can_keep = @built is some(kept) and not my_creeks.is_saved(kept)

// A link comes before the saved game, and takes its name from My creeks if its stones are there.
fn first_level() -> Level {
  if links.opened_with is :playable(linked) and linked.id is :built(code) {
    return from_my_creeks(code) else linked
  }

  from_my_creeks(saved_game.progress.built) else last_numbered()
}

// Returns none if My creeks has no such creek, or if it's damaged.
fn from_my_creeks(wanted: Str?) -> Level? {
  code = try wanted
  Level.built(code, try my_creeks.shelf.name_of(code)) catch Flaw(_) { none }
}

pub fn last_numbered() -> Level { Level.numbered(saved_game.progress.level) }

pub fn open(take chosen: Level) {
  @level = chosen
  @waiting_stars = none
  remember()
}

// Returns false if there's no round trip from the other bank. It's still the same creek, so a link
// stays in the address, and its stars go on waiting.
pub fn swap_banks() -> Bool {
  @level = @level.swapped() else return false
  true
}

// After this, a reload returns to the creek. One that isn't saved needs its link for that.
pub fn remember() {
  if @built is some(kept) and @can_keep { return links.remember(kept) }
  saved_game.remember(@level.id)
  links.forget()
}

// Adds the creek to My creeks, and returns whether the browser has saved it. Fails with a Refusal
// if it can't be one of them.
pub fn keep() -> Bool {
  my_creeks.add(@built else return false)
  record_waiting_stars()
  remember()
  not @can_keep
}

pub fn record_finish(finished: Level, won: [Star]) {
  match finished.id {
    :numbered(number) => saved_game.record(number, won)
    :built(_) => {
      @waiting_stars = add_stars(@waiting_stars, won)
      record_waiting_stars()
    }
  }
}

fn record_waiting_stars() {
  kept = @built else return
  stars = @waiting_stars else return
  if not my_creeks.shelf.has(kept.code) { return }
  my_creeks.record(kept.code, stars)
  @waiting_stars = none
}

// Catches up with a change to My creeks, which may have renamed the creek, or kept it.
pub fn follow_my_creeks() {
  if @listed_name is some(name) { @level.name = name }
  if @built is some(kept) { links.correct_name(kept) }
  record_waiting_stars()
}
