// The card that greets the child at home, with the trip's stars.
import icons { Icon }
import ../game
import ../rules/ride { Ride }
import ../rules/stars { Star, stars_of }
import ./keep { Keep }

pub table star_name(star: Star) -> Str {
  :dry    => "Dry socks"
  :steady => "On the beat"
  :direct => "Shortest way"
}

fn tally(ride: Ride, star: Star) -> Text {
  match star {
    :dry => ride.splashes.with_noun("splash", "splashes")
    :steady => ride.trip.wobble_count().with_noun("wobble", "wobbles")
    :direct => "{ride.trip.bounce_count()} bounces, par {ride.trip.creek.par()}"
  }
}

pub view StarIcon(star: Star, is_won: Bool) {
  <span
    class="star"
    class.won={is_won}
    role="img"
    aria-label="{star_name(star)}: {if is_won { "won" } else { "not won" }}"
  >
    <Icon name={icons.star}/>
  </span>
}

pub view Finish() {
  <section class="notice finish" aria-label="Result">
    <h2>"Lunch is home!"</h2>
    <ul>
      for star in Star.all {
        <li>
          <StarIcon star={star} is_won={stars_of(game.ride).has(star)}/>
          <b>{star_name(star)}</b>
          <small>{tally(game.ride, star)}</small>
        </li>
      }
    </ul>
    <div class="row" class.crowded={game.next_number is none}>
      <button class="primary" autofocus on.click={game.go_on()}>
        if game.next_number is not none { "Next creek" } else { "Choose a creek" }
      </button>
      <button on.click={game.start_over()}>"Play again"</button>
      <Keep/>
    </div>
  </section>
}
