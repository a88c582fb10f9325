// The words beside the meter, which say what to do next, or what went wrong.
import ../game
import ../picture/marks { DiamondIcon }
import ../playing
import ../rules/landing { Press }
import ../rules/review { Cause, Review }
import ../rules/trip { Trip }
import ./keep { Keep }
import ./meter { title }

pub view Coach() {
  <section class="coach">
    <div role="status">
      match game.ride.phase {
        :riding if game.ride.strides_ahead().is_empty() => <Advice/>
        :riding => <Guide strides={game.ride.strides_ahead()}/>
        :splashing(_) | :rewinding(_) => <h2>"Splash!"</h2><p>"Let's see where that went wrong."</p>
        :replaying(review) => <Explanation review={review} trip={game.ride.trip}/>
        :home => <h2>"There and back again"</h2><p>"The sandwiches are only a little shaken."</p>
      }
    </div>
    if game.ride.phase == :riding {
      <div class="row">
        <small class="tally">
          "{game.ride.trip.bounce_count().with_noun("bounce", "bounces")} so far · par {playing.level.creek.par()}"
        </small>
        <Keep key={playing.level.id} class="small"/>
      </div>
    }
    if game.ride.phase is :replaying(_) {
      <div class="row">
        <button class="primary" autofocus={not game.is_paused} on.click={game.carry_on()}>
          "Try from here"
        </button>
        <button on.click={game.carry_on(is_guided: true)}>"Show me the way"</button>
        <button on.click={game.start_over()}>"Start over"</button>
      </div>
    }
  </section>
}

view Advice() {
  if game.ride.trip.presses.is_empty() {
    <h2>
      "To set off, tap or press " <kbd>"Space"</kbd> " when " <PressLabel press={:late}/> " is lit"
    </h2>
  } else if game.shot.child.has_lunch {
    <h2>"Got it! Now bring it home"</h2>
  } else {
    <h2>"Fetch the lunchbox from the far bank"</h2>
  }
  <p>
    if playing.level.is_swapped {
      "You're starting from the other bank."
    } else {
      {playing.level.tip}
    }
  </p>
}

view Guide(strides: [Int]) {
  <h2>"Follow the green ticks"</h2>
  <p>"The strides from here to home: {strides.map(stride => "{stride}").join(", ")}"</p>
}

view Explanation(review: Review, trip: Trip) {
  live landing = trip.landings[review.index]
  live bounces = trip.bounces_since(review.index)
  live how_long = if @bounces == 0 { "just" } else { @bounces.with_noun("bounce", "bounces") }

  <h2>"Last chance: {@how_long} before the splash"</h2>
  <p>
    if review.mistake is none { "You missed the press. " }
    "{what_happened(@landing.stride_after(review.mistake else :square), review.cause)} "
    for i, press in review.saving_presses key i {
      if i > 0 { " or " }
      <PressLabel press={press}/>
      " ({@landing.stride_after(press)})"
    }
    " would have kept a way home."
  </p>
  if review.cause is :lost_moss(stones) {
    <small class="legend">
      <DiamondIcon/>
      "Raising the marked {if stones.size == 1 { "stone" } else { "stones" }} would give a way home."
    </small>
  }
}

table what_happened(stride: Int, cause: Cause) -> Text {
  0 | :sunken_stone => "You bounced on the spot, and the moss sank under you."
  _ | :stopped      => "You slowed to a stop, and lost the run-up that you needed."
  _ | :open_water   => "You bounced {stride}, into open water."
  _ | :sunken_stone => "You bounced {stride}, onto a stone that had sunk."
  _ | :lost_moss(_) => "You bounced {stride}, and the moss that sank left no way back."
  _ | :scarce_moss  => "You bounced {stride}, and any way home needed a mossy stone twice."
  _ | :dead_end     => "You bounced {stride}, and after that no strides fitted the gaps."
}

pub view PressLabel(press: Press) { <mark class={press.name}>{title(press)}</mark> }
