import ../rules/levels { Level }
import ../rules/ride { run }

type Move = press(Press) | coast | carry_on(is_guided: Bool)
type Number = Int where 1 <= it <= 14

// Lets time pass, and checks that the child is drawn somewhere between one bank and the other.
fn watch(edit ride: Ride, milliseconds: Int) {
  for _ in 0..milliseconds / 50 {
    _ = run(edit ride, 50)
    expect -6.0 <= Shot.of(ride).child.spot <= F64(ride.trip.creek.width() + 5)
  }
}

test "any game can be drawn, and each replay's ghost takes a ticked press" (
  number: Number,
  moves: List<Move>,
) {
  var ride = Ride(Level.numbered(number).creek)
  for move in moves {
    match move {
      :press(press) => {
        watch(edit ride, 1100 + 250 * press.change)
        _ = ride.push()
        watch(edit ride, 400 - 250 * press.change)
      }
      :coast => watch(edit ride, 6000)
      :carry_on(is_guided) => ride.carry_on(is_guided: is_guided)
    }

    :replaying(review) = ride.phase else continue
    shot = Shot.of(ride)
    expect shot.landing == review.way_home[0] and review.way_home.last()?.is_home() == true
    expect shot.ticked.any(press => shot.landing.bounce(press) == review.way_home[1])
  }
}
