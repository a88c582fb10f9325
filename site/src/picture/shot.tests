import ../rules/levels { Level }
import ../rules/ride { land, run }
import ../rules/stars { stars_of }

type Move = press(Press) | coast | carry_on(is_guided: Bool)
type Number = Int where 1 <= it <= 14

// Lets time pass, and checks that the child is drawn somewhere between one bank and the other.
fn watch(edit ride: Ride, milliseconds: Int) {
  for _ in 0..milliseconds / 50 {
    _ = run(edit ride, 50)
    expect -6.0 <= Shot.of(ride).child.spot <= F64(ride.trip.creek.width() + 5)
  }
}

test "any game can be drawn, and each replay's ghost takes a ticked press" (
  number: Number,
  moves: List<Move>,
) {
  var ride = Ride(Level.numbered(number).creek)
  for move in moves {
    match move {
      :press(press) => {
        watch(edit ride, 1100 + 250 * press.change)
        _ = ride.push()
        watch(edit ride, 400 - 250 * press.change)
      }
      :coast => watch(edit ride, 6000)
      :carry_on(is_guided) => ride.carry_on(is_guided: is_guided)
    }

    :replaying(review) = ride.phase else continue
    shot = Shot.of(ride)
    expect shot.landing == review.way_home[0] and review.way_home.last()?.is_home() == true
    expect shot.ticked.any(press => shot.landing.bounce(press) == review.way_home[1])
  }
}

type Turn = landing(Press?) | stray_press | resume

// Tries a press at several moments of the flight that's just beginning.
fn expect_true_callouts(ride: Ride, follows_a_miss: Bool) {
  for delay in [0, 100, 240, 250, 400, 740] {
    var untouched = copy ride
    _ = run(edit untouched, delay)
    var pressed = copy untouched
    expect pressed.push() is none
    expect Shot.of(pressed).callout
      == if follows_a_miss and delay < 250 {
        some("Too late!")
      } else if ride.trip.now().is_final() {
        Shot.of(untouched).callout
      } else {
        some("Not yet!")
      }

    // The press counts for nothing.
    land(edit untouched, none)
    land(edit pressed, none)
    expect (pressed.trip, stars_of(pressed)) == (untouched.trip, stars_of(untouched))
  }
}

test "a midair press is too late just when it closely follows a landing that had no press" (
  turns: List<Turn>,
) {
  set_time_limit(120s)
  var ride = Ride(Level.numbered(1).creek), follows_a_miss = false
  for turn in turns {
    match turn {
      :stray_press => _ = ride.push()
      :resume => {
        ride.resume()
        follows_a_miss = false
      }
      :landing(press) => {
        land(edit ride, press)
        follows_a_miss = press is none and ride.phase == :riding
        ride.carry_on()
      }
    }

    if ride.phase == :home { return }
    if turn != :stray_press { expect Shot.of(ride).callout != "Too late!" }
    expect_true_callouts(ride, follows_a_miss)
  }
}
