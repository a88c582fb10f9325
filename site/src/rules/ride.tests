import ./landing { spots_from }
import ./levels { Level }

pub fn ride_over(drawing: Str) -> Ride {
  Ride(Creek.verified(spots_from(drawing)) else panic("it has no round trip"))
}

// Lets time pass in steps of 10 ms, and returns what was heard.
pub fn run(edit ride: Ride, milliseconds: Int) -> List<Cue> {
  var cues = List<Cue>()
  for _ in 0..milliseconds / 10 { cues.append(ride.advance(10.0)) }
  cues
}

// Plays one whole bounce for each press, pressing in the middle of its window.
pub fn play(edit ride: Ride, presses: [Press]) {
  for press in presses {
    time = 1120 + 250 * press.change
    _ = run(edit ride, time)
    expect ride.push() == press
    _ = run(edit ride, 1500 - time)
  }
}

// Plays out this bounce, with a press or without, as far as the next take-off, the replay or home.
pub fn land(edit ride: Ride, press: Press?) {
  while ride.phase is not :replaying(_) | :home {
    if press is not none and ride.open_window() == press { expect ride.push() == press }
    if ride.advance(10.0).any(cue => cue is :took_off(_)) { return }
  }
}

test "the three windows open in order on each landing" {
  var ride = ride_over("..o..")
  expect run(edit ride, 1500)
    == [:window_opened(:early), :window_opened(:square), :window_opened(:late), :took_off(0)]
}

test "a press in midair doesn't count, and doesn't use up the landing" {
  var ride = ride_over("..o..")
  _ = run(edit ride, 700)
  expect ride.push() is none and ride.slip == some(:too_soon)
  _ = run(edit ride, 700)
  expect ride.push() == some(:late) and ride.slip is none
}

test "only the first press of a landing counts" {
  var ride = ride_over("..o..")
  _ = run(edit ride, 1100)
  expect ride.push() == some(:square)
  _ = run(edit ride, 250)
  expect ride.push() is none
  _ = run(edit ride, 150)
  expect ride.trip.now().stride == 0
}

test "a press that was made before a pause stays chosen, and no later one replaces it" {
  var ride = ride_over("..o..")
  play(edit ride, [:late])
  _ = run(edit ride, 1300)
  expect ride.push() == some(:late)
  ride.resume()

  expect run(edit ride, 1100) == []
  expect ride.push() is none and ride.trip.now().stride == 1
  expect run(edit ride, 400) == [:took_off(2)]
  expect ride.trip.wobble_count() == 0
}

test "a pause before any press gives all three windows again" {
  var ride = ride_over("..o..")
  _ = run(edit ride, 1400)
  ride.resume()
  expect run(edit ride, 1500)
    == [:window_opened(:early), :window_opened(:square), :window_opened(:late), :took_off(0)]
}

test "no press keeps the stride, and is a wobble unless the child is waiting" {
  var ride = ride_over("..o..")
  _ = run(edit ride, 3000)
  expect ride.trip.wobble_count() == 0
  play(edit ride, [:late])
  _ = run(edit ride, 1500)
  expect (ride.trip.now().stride, ride.trip.wobble_count(), ride.is_wobbling()) == (1, 1, true)
}

test "a round trip collects the lunchbox once, and ends at home" {
  var ride = ride_over("..o..")
  play(edit ride, [:late, :late, :late, :square])
  cues = run(edit ride, 6000)
  expect cues.filter(cue => cue is :got_lunch | :came_home) == [:got_lunch, :came_home]
  expect ride.phase == :home and ride.push() is none
}

test "the lunchbox is heard as the child comes down on the far bank" {
  var ride = ride_over("..o..")
  play(edit ride, [:late, :late, :late, :square])
  expect run(edit ride, 990) == [:window_opened(:early)]
  expect run(edit ride, 10) == [:window_opened(:square), :got_lunch]
}

test "a splash is followed by a replay, and the trip carries on from the last chance" {
  var ride = ride_over("..o..")
  play(edit ride, [:late, :late, :square])
  expect run(edit ride, 1000) == [:splashed]
  ride.carry_on()
  expect ride.phase is :splashing(_)

  _ = run(edit ride, 2400)
  expect ride.phase is :replaying(_)
  ride.carry_on()
  expect (ride.phase, ride.trip.now().spot, ride.splashes) == (:riding, -1, 1)

  // The first landing is in slow motion, so its late window is open after 2.3 seconds.
  _ = run(edit ride, 2300)
  expect ride.push() == some(:late)
}

// A landing that the child took off from, and what the player did there.
data Entry { landing: Landing, press: Press? }

test "the wobbles, and the replay's mistake, agree with a diary of the bounces that still stand" (
  presses: List<Press?>,
) {
  set_time_limit(120s)
  var ride = Ride(Level.numbered(each(1, 5)).creek), diary = List<Entry>(), splashes = 0
  for press in presses {
    diary.push(Entry { landing: ride.trip.now(), press })
    land(edit ride, press)
    if ride.trip.now().is_final() { land(edit ride, none) }

    if ride.phase is :replaying(review) {
      mistake = review.mistake
      ride.carry_on()
      undone = diary.find_last_where(entry => entry.landing == ride.trip.now())
        else panic("the child was never there")
      expect mistake == diary[undone].press
      diary.truncate(undone)
      splashes += 1
    }

    wobbles = diary.count(entry => entry.press is none and entry.landing.stride > 0)
    expect (ride.trip.wobble_count(), ride.splashes) == (wobbles, splashes)
    if ride.phase == :home { return }
  }
}
