// A child on a pogo stick crosses a creek, collects a lunchbox and comes back.
import icons { Icon }
import ./game
import ./panels/coach { Coach }
import ./panels/finish { Finish }
import ./panels/map { CreekMap }
import ./panels/meter { Meter }
import ./panels/picker { Picker }
import ./picture/scene { Scene }
import ./rules/levels { light_of, name_of }

view Page() {
  var is_picking = false

  <main class="game {light_of(game.level.number).name}" on.keydown.space={press_space(event)}>
    <header class="top">
      <h1>"Pogo " <small>"Across the Creek"</small></h1>
      <button class="level" aria-label="Choose a creek" on.click={@is_picking = true}>
        <b>"{game.level.number}"</b>
        <span>{name_of(game.level.number)}</span>
        <Icon name={icons.chevron_down}/>
      </button>
    </header>
    <div class="stage" on.pointerdown={if event.button == 0 { game.push() }}>
      <Scene key={game.level.number} trip={game.ride.trip} shot={game.shot} camera={game.camera}/>
      match game.ride.phase {
        :rewinding(_) => <div class="replay-sign">
          <span><Icon name={icons.rewind}/>"Rewinding"</span>
        </div>
        :replaying(_) => <div class="replay-sign">
          <span><Icon name={icons.play}/>"Slow-motion replay"</span>
        </div>
        else => {}
      }
    </div>
    <div class="deck">
      <CreekMap shot={game.shot}/>
      <Coach/>
      <Meter shot={game.shot} on.push={game.push()}/>
    </div>
    if game.shows_result { <Finish/> }
    if @is_picking { <Picker on.close={@is_picking = false}/> }
  </main>
}

// While the child is bouncing, Space belongs to the pogo stick, whichever button has the focus.
fn press_space(event: KeyEvent) {
  is_asking = game.shows_result or game.ride.phase is :replaying(_)
  if is_asking and not event.repeat { return }
  event.prevent_default()
  if not event.repeat { game.push() }
}
