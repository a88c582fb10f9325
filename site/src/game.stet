// The game's state, and all that the player can do to it.
import ./links
import ./picture/shot { Shot }
import ./rules/layout { Flaw, Layout }
import ./rules/levels { Level, LevelNumber }
import ./rules/progress { Star, stars_of }
import ./rules/ride { Cue, Ride }
import ./rules/shelf { Kept, Refusal }
import ./saves/my_creeks
import ./saves/saved_game
import ./settings
import ./sounds { Speaker }

// A slow frame counts as no more than this many milliseconds, so a stutter can't skip a window.
const longest_frame = 50.0

// The camera closes most of the distance to where it should be in this many milliseconds.
const camera_lag = 480.0

// The result waits this long, so that a press meant for the last landing doesn't dismiss it.
const cheering_time = 900.0

// What the builder starts from. `replaces` is the code of the kept creek that's being changed.
pub data Draft { layout: Layout, name: Text = "", replaces: Text? = none }

pub type Dialog = creeks | help | builder(Draft) | bad_link(Flaw) | not_kept(Refusal) | not_swapped

pub var level = first_level()
pub var ride = Ride(@level.creek)
pub var camera = Shot.of(@ride).focus()
pub var is_paused = false
pub var dialog: Dialog? = first_dialog()

// The stars that a built creek has given up since it was opened, which wait here until it's kept.
var unsaved_stars: List<Star>? = none

tested claim @ride.trip.creek == @level.creek

// This is none unless the creek being played is one of My creeks.
live kept_name = if @level.id is :built(code) { my_creeks.shelf.name_of(code) } else { none }

// The creek being played has to know its name already, since another tab may delete it at any time.
tested claim if @kept_name is some(kept) { @level.name == kept }

pub live can_keep =
  @level.id is :built(code) and not my_creeks.is_saved(Kept { name: @level.name, code })

// The creek that the result leads to. This is none if it leads to the list.
pub live next_number: LevelNumber? = if @level.id is :numbered(number) and not @level.is_swapped {
  number + 1
} else {
  none
}

pub live shot = Shot.of(@ride)
pub live shows_result = @ride.phase == :home and @ride.clock >= cheering_time

// Whether the game is waiting for the player to press one of its buttons.
pub live is_asking =
  not @ride.is_replay_unseen() and (@is_paused or @shows_result or @ride.phase is :replaying(_))

fn first_level() -> Level {
  linked = links.linked_level() catch Flaw(_) { none }
  code = if linked?.id is some(:built(sent)) { some(sent) } else { saved_game.progress.built }
  kept_level(code) else linked else Level.numbered(saved_game.progress.level)
}

// Returns none if My creeks has no such creek, or if it's damaged.
fn kept_level(wanted: Str?) -> Level? {
  code = try wanted
  Level.built(code, try my_creeks.shelf.name_of(code)) catch Flaw(_) { none }
}

fn first_dialog() -> Dialog? {
  _ = links.linked_level() catch Flaw(flaw) { return :bad_link(flaw) }
  none
}

fn take_kept_name() {
  if @kept_name is some(name) { @level.name = name }
}

// Brings the creek being played up to date with what another tab has done to My creeks.
pub fn follow_my_creeks() {
  take_kept_name()
  if @level.id is :built(code) { links.correct_name(Kept { name: @level.name, code }) }
  save_stars()
}

task play {
  run while not @is_paused and @dialog is none

  var last_frame = await Window.next_frame()
  loop {
    now = await Window.next_frame()
    advance((now - last_frame).clamp(0.0, longest_frame) * settings.speed_of(settings.pace))
    last_frame = now
  }
}

task pause_when_away {
  loop {
    await Window.wait_for(["blur", "visibilitychange"])
    if @ride.is_under_way() { @is_paused = true }
  }
}

fn advance(milliseconds: F64) {
  for cue in @ride.advance(milliseconds) { react_to(cue) }
  @camera += (@shot.focus() - @camera) * (1.0 - (-milliseconds / camera_lag).exp())
}

fn react_to(cue: Cue) {
  if cue == :came_home and not @level.is_swapped { record_finish(@level) }
  if not settings.is_muted { Speaker.play(cue) }
}

fn record_finish(finished: Level) {
  stars = stars_of(@ride)
  match finished.id {
    :numbered(number) => saved_game.record(number, stars)
    :built(_) => {
      earlier = @unsaved_stars else []
      @unsaved_stars = Star.all.filter(star => stars.has(star) or earlier.has(star))
      save_stars()
    }
  }
}

fn save_stars() {
  :built(code) = @level.id else return
  stars = @unsaved_stars else return
  if not my_creeks.shelf.has(code) { return }
  my_creeks.record(code, stars)
  @unsaved_stars = none
}

fn open(take chosen: Level) {
  @unsaved_stars = none
  begin(chosen)
  remember_level()
}

fn begin(take chosen: Level) {
  @level = chosen
  start_over()
  @camera = @shot.focus()
}

// After this, a reload returns to the creek that's being played.
fn remember_level() {
  id = @level.id
  if id is :built(code) and @can_keep { return links.remember(Kept { name: @level.name, code }) }
  saved_game.remember(id)
  links.forget()
}

// Choosing the creek that's being played throws away neither its trip nor its swap.
pub fn choose(take chosen: Level) {
  if chosen.id != @level.id {
    open(chosen)
  } else if @ride.phase == :home {
    open(if @level.is_swapped { @level } else { chosen })
  }
}

// It's still the same creek, so a link stays in the address, and its stars go on waiting.
pub fn swap_banks() {
  begin(@level.swapped() else return show(:not_swapped))
  close_dialog()
}

// Adds the creek that's being played to My creeks, and returns whether the browser has saved it.
pub fn keep() -> Bool {
  :built(code) = @level.id else return false
  my_creeks.add(Kept { name: @level.name, code }) catch Refusal(refusal) {
    show(:not_kept(refusal))
    return false
  }

  save_stars()
  remember_level()
  not @can_keep
}

// Fails with a Refusal, and changes nothing, if the creek can't be one of My creeks.
pub fn save_and_play(draft: Draft) {
  code = draft.layout.code()
  built = Level.built(code, draft.name) catch Flaw(_) { panic("only a creek with a par is saved") }
  kept = Kept { name: built.name, code }
  if draft.replaces is some(replaced) {
    my_creeks.replace(replaced, kept)
  } else {
    my_creeks.add(kept)
  }

  take_kept_name()
  has_same_stones = (draft.replaces else code) == code
  if has_same_stones { save_stars() }
  if has_same_stones and not @level.is_swapped { choose(built) } else { open(built) }
  remember_level()
}

pub fn delete(code: Str) {
  my_creeks.delete(code)
  if @level.id == :built(code) { open(Level.numbered(saved_game.progress.level)) }
}

pub fn push() {
  if @is_paused { return }
  if @ride.push() is some(press) { react_to(:pressed(press)) }
}

// The game can be played with one button, which does whatever comes next.
pub fn go_on() {
  if @is_paused {
    toggle_pause()
  } else if @shows_result {
    if @next_number is some(number) { open(Level.numbered(number)) } else { show(:creeks) }
  } else if @ride.phase is :replaying(_) {
    // A player may still be tapping from before the splash.
    if not @ride.is_replay_unseen() { carry_on() }
  } else {
    push()
  }
}

pub fn carry_on(is_guided: Bool = false) {
  @ride.carry_on(is_guided: is_guided)
  @is_paused = false
}

pub fn start_over() {
  @ride = Ride(@level.creek)
  @is_paused = false
}

pub fn toggle_pause() {
  if @ride.phase == :home { return }
  if @is_paused { @ride.resume() }
  @is_paused = not @is_paused
}

// A trip that's under way stays paused once the dialog has closed, until the player is ready.
pub fn show(wanted: Dialog) {
  if @ride.is_under_way() { @is_paused = true }
  @dialog = wanted
}

pub fn close_dialog() {
  if @dialog is some(:bad_link(_)) { links.forget() }
  @dialog = none
}
