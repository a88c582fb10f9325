// A child on a pogo stick crosses a creek, collects a lunchbox and comes back.
import icons { Icon }
import widgets/dialog
import widgets/tooltips
import ./commands
import ./game
import ./links { BrowserClipboard, Copier }
import ./panels/builder { Builder }
import ./panels/coach { Coach }
import ./panels/finish { Finish }
import ./panels/help { Help }
import ./panels/map { CreekMap }
import ./panels/meter { Meter }
import ./panels/picker { Picker }
import ./panels/toolbar { Toolbar }
import ./panels/unsaved { Unsaved }
import ./panels/why_not { BadLink, NotKept, NotSwapped }
import ./picture/scene { Scene }
import ./playing
import ./rules/levels { light_of }
import ./rules/progress
import ./saves/my_creeks
import ./saves/saved_game
import ./settings
import ./sounds { Speaker, WebAudio }

with Speaker = WebAudio {}, Copier = BrowserClipboard {}

claim before my_creeks.delete(_) { dialog.confirm returned true }

// A swapped trip is only practice.
claim before playing.record_finish(finished) { not finished.is_swapped }
claim never uses progress.Progress.record except [playing.record_finish]

// Nothing is saved except by the steps that point out a failure.
claim never uses Storage.set except [
  settings.change,
  saved_game.change,
  my_creeks.change,
  my_creeks.merge_with_other_tab,
]

view Page() {
  <main
    class="game {light_of(playing.level.id).name}"
    on.pointerup={Speaker.wake()}
    on.keydown={commands.press_key(event)}
  >
    <Toolbar/>
    <Stage/>
    <div class="deck">
      <CreekMap shot={game.shot}/>
      <Coach/>
      <Meter shot={game.shot} on.push={game.go_on()}/>
      if game.dialog is not some(:creeks) { <Unsaved/> }
    </div>
    if game.is_paused { <Paused/> }
    if game.shows_result { <Finish/> }
    match game.dialog {
      some(:creeks) => <Picker on.close={game.close_dialog()}/>
      some(:help) => <Help on.close={game.close_dialog()}/>
      some(:builder(draft)) => <Builder start={draft} on.close={game.close_dialog()}/>
      some(:bad_link(flaw)) => <BadLink flaw={flaw} on.close={game.close_dialog()}/>
      some(:not_kept(refusal)) => <NotKept refusal={refusal} on.close={game.close_dialog()}/>
      some(:not_swapped) => <NotSwapped on.close={game.close_dialog()}/>
      none => {}
    }
    <dialog.ConfirmDialog/>
    <tooltips.Tooltips/>
  </main>
}

view Stage() {
  <div class="stage" on.pointerdown={if event.button == 0 { game.push() }}>
    <Scene
      key={(playing.level.id, playing.level.is_swapped)}
      trip={game.ride.trip}
      shot={game.shot}
      camera={game.camera}
    />
    match game.ride.phase {
      :rewinding(_) => <ReplaySign icon={icons.rewind} label="Rewinding"/>
      :replaying(_) => <ReplaySign icon={icons.play} label="Slow-motion replay"/>
      else => {}
    }
  </div>
}

view ReplaySign(icon: icons.Drawing, label: Str) {
  <div class="replay-sign"><span><Icon name={icon}/>{label}</span></div>
}

view Paused() {
  <section class="notice">
    <h2>"Paused"</h2>
    <div class="row">
      <button class="primary" autofocus on.click={game.toggle_pause()}>"Resume"</button>
    </div>
  </section>
}
