// A child on a pogo stick crosses a creek, collects a lunchbox and comes back.
import ./game
import ./panels/coach { Coach }
import ./panels/map { CreekMap }
import ./panels/meter { Meter }
import ./picture/scene { Scene }

view Page() {
  <main
    class="game {game.level.light.name}"
    on.keydown.space.prevent={if not event.repeat { game.push() }}
  >
    <div class="stage" on.pointerdown={if event.button == 0 { game.push() }}>
      <Scene trip={game.ride.trip} shot={game.shot} camera={game.camera}/>
    </div>
    <div class="deck">
      <CreekMap shot={game.shot}/>
      <Coach/>
      <Meter shot={game.shot} on.push={game.push()}/>
    </div>
  </main>
}
