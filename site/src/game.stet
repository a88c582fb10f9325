// The game's state, and all that the player can do to it.
import storage
import ./links
import ./picture/shot { Shot }
import ./rules/layout { Flaw }
import ./rules/levels { Level, LevelNumber }
import ./rules/progress { Progress, stars_of }
import ./rules/ride { Cue, Ride }
import ./settings
import ./sounds { Speaker }

// A slow frame counts as no more than this many milliseconds, so a stutter can't skip a window.
const longest_frame = 50.0

// The camera closes most of the distance to where it should be in this many milliseconds.
const camera_lag = 480.0

// The result waits this long, so that a press meant for the last landing doesn't dismiss it.
const cheering_time = 900.0

pub type Dialog = creeks | help | bad_link(Flaw)

live saved = storage.slot("pogo-progress", Progress {})
pub live progress = @saved.value

pub var level = first_level()
pub var ride = Ride(@level.creek)
pub var camera = Shot.of(@ride).focus()
pub var is_paused = false
pub var dialog: Dialog? = first_dialog()

tested claim @ride.trip.creek == @level.creek

pub live shot = Shot.of(@ride)
pub live shows_result = @ride.phase == :home and @ride.clock >= cheering_time

// Whether the game is waiting for the player to press one of its buttons.
pub live is_asking =
  not @ride.is_replay_unseen() and (@is_paused or @shows_result or @ride.phase is :replaying(_))

fn first_level() -> Level {
  linked = links.linked_level() catch Flaw(_) { none }
  linked else Level.numbered(@progress.level)
}

fn first_dialog() -> Dialog? {
  _ = links.linked_level() catch Flaw(flaw) { return :bad_link(flaw) }
  none
}

task play {
  run while not @is_paused and @dialog is none

  var last_frame = await Window.next_frame()
  loop {
    now = await Window.next_frame()
    advance((now - last_frame).clamp(0.0, longest_frame) * settings.speed_of(settings.pace))
    last_frame = now
  }
}

task pause_when_away {
  loop {
    await Window.wait_for(["blur", "visibilitychange"])
    if @ride.is_under_way() { @is_paused = true }
  }
}

fn advance(milliseconds: F64) {
  for cue in @ride.advance(milliseconds) { react_to(cue) }
  @camera += (@shot.focus() - @camera) * (1.0 - (-milliseconds / camera_lag).exp())
}

fn react_to(cue: Cue) {
  if cue == :came_home { record_finish() }
  if not settings.is_muted { Speaker.play(cue) }
}

fn record_finish() {
  stars = stars_of(@ride)
  if @level.id is :numbered(number) { @saved.change(it => it.record(number, stars)) }
}

fn open(number: LevelNumber) {
  @level = Level.numbered(number)
  start_over()
  @camera = @shot.focus()
  @saved.change(it => it.level = number)
  links.forget()
}

// Choosing the creek that's being played doesn't throw its trip away.
pub fn choose(number: LevelNumber) {
  if @level.id != :numbered(number) or @ride.phase == :home { open(number) }
}

pub fn push() {
  if @is_paused { return }
  if @ride.push() is some(press) { react_to(:pressed(press)) }
}

// The game can be played with one button, which does whatever comes next.
pub fn go_on() {
  if @is_paused {
    toggle_pause()
  } else if @shows_result {
    if @level.id is :numbered(number) { open(number + 1) } else { show(:creeks) }
  } else if @ride.phase is :replaying(_) {
    // A player may still be tapping from before the splash.
    if not @ride.is_replay_unseen() { carry_on() }
  } else {
    push()
  }
}

pub fn carry_on(is_guided: Bool = false) {
  @ride.carry_on(is_guided: is_guided)
  @is_paused = false
}

pub fn start_over() {
  @ride = Ride(@level.creek)
  @is_paused = false
}

pub fn toggle_pause() {
  if @ride.phase == :home { return }
  if @is_paused { @ride.resume() }
  @is_paused = not @is_paused
}

// A trip that's under way stays paused once the dialog has closed, until the player is ready.
pub fn show(wanted: Dialog) {
  if @ride.is_under_way() { @is_paused = true }
  @dialog = wanted
}

pub fn close_dialog() {
  if @dialog is some(:bad_link(_)) { links.forget() }
  @dialog = none
}
