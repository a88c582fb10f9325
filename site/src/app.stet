// A child on a pogo stick crosses a creek, collects a lunchbox and comes back.
import icons { Icon }
import ./game
import ./panels/coach { Coach }
import ./panels/map { CreekMap }
import ./panels/meter { Meter }
import ./picture/scene { Scene }

view Page() {
  <main class="game {game.level.light.name}" on.keydown.space={press_space(event)}>
    <div class="stage" on.pointerdown={if event.button == 0 { game.push() }}>
      <Scene trip={game.ride.trip} shot={game.shot} camera={game.camera}/>
      match game.ride.phase {
        :rewinding(_) => <div class="replay-sign">
          <span><Icon name={icons.rewind}/>"Rewinding"</span>
        </div>
        :replaying(_) => <div class="replay-sign">
          <span><Icon name={icons.play}/>"Slow-motion replay"</span>
        </div>
        else => {}
      }
    </div>
    <div class="deck">
      <CreekMap shot={game.shot}/>
      <Coach/>
      <Meter shot={game.shot} on.push={game.push()}/>
    </div>
  </main>
}

// While the child is bouncing, Space belongs to the pogo stick, whichever button has the focus.
fn press_space(event: KeyEvent) {
  if game.ride.phase is :replaying(_) and not event.repeat { return }
  event.prevent_default()
  if not event.repeat { game.push() }
}
