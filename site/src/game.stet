// The trip in hand, the frame loop that moves it on, and all that the player can do.
import ./links
import ./picture/shot { Shot }
import ./playing
import ./rules/layout { Flaw, Layout }
import ./rules/levels { Level, LevelNumber }
import ./rules/ride { Cue, Ride }
import ./rules/shelf { Kept, Refusal }
import ./rules/stars { stars_of }
import ./saves/my_creeks
import ./settings
import ./sounds { Speaker }

// A slow frame counts as no more than this many milliseconds, so a stutter can't skip a window.
const longest_frame = 50.0

// The camera closes most of the distance to where it should be in this many milliseconds.
const camera_lag = 480.0

// The result waits this long, so that a press meant for the last landing doesn't dismiss it.
const cheering_time = 900.0

// What the builder starts from. `replaces` is the code of the kept creek that's being changed.
pub data Draft { layout: Layout, name: Text = "", replaces: Text? = none }

pub type Dialog = creeks | help | builder(Draft) | bad_link(Flaw) | not_kept(Refusal) | not_swapped

pub var ride = Ride(playing.level.creek)
pub var camera = Shot.of(@ride).focus()
pub var is_paused = false
pub var dialog: Dialog? = if links.opened_with is :bad(flaw) { :bad_link(flaw) } else { none }

tested claim @ride.trip.creek == playing.level.creek

// The creek that the result leads to. This is none if it leads to the list.
pub live next_number: LevelNumber? = match playing.level.id {
  :numbered(number) if not playing.level.is_swapped => number + 1
  else => none
}

pub live shot = Shot.of(@ride)
pub live shows_result = @ride.phase == :home and @ride.clock >= cheering_time

// Whether the game is waiting for the player to press one of its buttons.
pub live is_asking =
  not @ride.is_replay_unseen() and (@is_paused or @shows_result or @ride.phase is :replaying(_))

task play {
  run while not @is_paused and @dialog is none

  var last_frame = await Window.next_frame()
  loop {
    now = await Window.next_frame()
    advance((now - last_frame).clamp(0.0, longest_frame) * settings.speed_of(settings.pace))
    last_frame = now
  }
}

task pause_when_away {
  loop {
    await Window.wait_for(["blur", "visibilitychange"])
    if @ride.is_under_way() { @is_paused = true }
  }
}

fn advance(milliseconds: F64) {
  for cue in @ride.advance(milliseconds) { react_to(cue) }
  @camera += (@shot.focus() - @camera) * (1.0 - (-milliseconds / camera_lag).exp())
}

fn react_to(cue: Cue) {
  if cue == :came_home and not playing.level.is_swapped {
    playing.record_finish(playing.level, stars_of(@ride))
  }

  if not settings.is_muted { Speaker.play(cue) }
}

fn open(take chosen: Level) {
  playing.open(chosen)
  set_out()
}

// Starts over on stones that may have changed, so the camera jumps back and doesn't glide.
fn set_out() {
  start_over()
  @camera = @shot.focus()
}

// Choosing the creek that's being played throws away neither its trip nor its swap.
pub fn choose(take chosen: Level) {
  if chosen.id != playing.level.id {
    open(chosen)
  } else if @ride.phase == :home {
    open(if playing.level.is_swapped { playing.level } else { chosen })
  }
}

pub fn swap_banks() {
  if not playing.swap_banks() { return show(:not_swapped) }
  set_out()
  close_dialog()
}

// Returns whether the creek that's being played is now saved in My creeks.
pub fn keep() -> Bool {
  playing.keep() catch Refusal(refusal) {
    show(:not_kept(refusal))
    false
  }
}

// Fails with a Refusal, and changes nothing, if the creek can't be one of My creeks.
pub fn save_and_play(draft: Draft) {
  code = draft.layout.code()
  built = Level.built(code, draft.name) catch Flaw(_) { panic("only a creek with a par is saved") }
  kept = Kept { name: built.name, code }
  if draft.replaces is some(replaced) {
    my_creeks.replace(replaced, kept)
  } else {
    my_creeks.add(kept)
  }

  // New stones for one of My creeks make it another creek, even if they're the ones being played.
  has_new_stones = draft.replaces is some(replaced) and replaced != code
  if built.id != playing.level.id or has_new_stones { return open(built) }

  // It's the creek being played, which has just been renamed or kept, so its stars carry over.
  playing.follow_my_creeks()

  // So does its trip, unless that's over. Saving also ends a swap, which takes a fresh trip.
  if @ride.phase == :home or playing.level.is_swapped { open(built) } else { playing.remember() }
}

pub fn delete(code: Str) {
  my_creeks.delete(code)
  if playing.level.id == :built(code) { open(playing.last_numbered()) }
}

pub fn push() {
  if @is_paused { return }
  if @ride.push() is some(press) { react_to(:pressed(press)) }
}

// The game can be played with one button, which does whatever comes next.
pub fn go_on() {
  if @is_paused {
    toggle_pause()
  } else if @shows_result {
    if @next_number is some(number) { open(Level.numbered(number)) } else { show(:creeks) }
  } else if @ride.phase is :replaying(_) {
    // A player may still be tapping from before the splash.
    if not @ride.is_replay_unseen() { carry_on() }
  } else {
    push()
  }
}

pub fn carry_on(is_guided: Bool = false) {
  @ride.carry_on(is_guided: is_guided)
  @is_paused = false
}

pub fn start_over() {
  @ride = Ride(playing.level.creek)
  @is_paused = false
}

pub fn toggle_pause() {
  if @ride.phase == :home { return }
  if @is_paused { @ride.resume() }
  @is_paused = not @is_paused
}

// A trip that's under way stays paused once the dialog has closed, until the player is ready.
pub fn show(wanted: Dialog) {
  if @ride.is_under_way() { @is_paused = true }
  @dialog = wanted
}

pub fn close_dialog() {
  if @dialog is some(:bad_link(_)) { links.forget() }
  @dialog = none
}
