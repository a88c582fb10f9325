// A child on a pogo stick crosses a creek, collects a lunchbox and comes back.
import ./game
import ./picture/scene { Scene }

view Page() {
  <main class="game {game.level.light.name}" on.keydown.space.prevent={game.push()}>
    <div class="stage" on.pointerdown={game.push()}>
      <Scene trip={game.ride.trip} shot={game.shot} camera={game.camera}/>
    </div>
  </main>
}
