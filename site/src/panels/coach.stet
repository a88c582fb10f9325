// The words beside the meter, which say what to do next.
import ../game

pub view Coach() {
  <section class="coach" role="status">
    if game.ride.trip.presses.is_empty() {
      <h2>
        "To set off, tap or press "
        <kbd>"Space"</kbd>
        " when "
        <mark class="late">"Late"</mark>
        " is lit"
      </h2>
    } else if game.shot.child.has_lunch {
      <h2>"Got it! Now bring it home"</h2>
    } else {
      <h2>"Fetch the lunchbox from the far bank"</h2>
    }
    <p>{game.level.tip}</p>
  </section>
}
