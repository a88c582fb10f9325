import ./ride { play, ride_over, run }

// This is the shortest round trip over "..o..".
const one_stone_route: List<Press> = [:late, :late, :late, :square, :square, :square]

fn finished(take ride: Ride) -> List<Star> {
  _ = run(edit ride, 1100)
  expect ride.phase == :home
  stars_of(ride)
}

test "a perfect trip earns all three stars" {
  var ride = ride_over("..o..")
  play(edit ride, one_stone_route)
  expect finished(ride) == [:dry, :steady, :direct]
}

test "a wobble costs only the star for keeping the beat" {
  var ride = ride_over("..o..")
  play(edit ride, one_stone_route[..5])
  _ = run(edit ride, 1500)
  expect finished(ride) == [:dry, :direct]
}

test "an extra bounce costs only the star for the shortest way" {
  var ride = ride_over("o.o..")
  play(edit ride, [:late, :late, :late, :square, :square, :early, :square])
  expect finished(ride) == [:dry, :steady]
}

test "rests along the way don't cost the star for the shortest way" {
  // The strides are 0 1 0 0 1 2 3 4, and par is for 1 1 2 3 4.
  var ride = ride_over("o..")
  play(edit ride, [:square, :late, :early, :square, :late, :late, :late, :late])
  expect (ride.trip.bounce_count(), ride.trip.creek.par()) == (5, 5)
  expect finished(ride) == [:dry, :steady, :direct]
}

test "a splash costs only the star for dry socks, since the bounces after the last chance are undone" {
  var ride = ride_over("..o..")
  play(edit ride, [:late, :late, :square])
  _ = run(edit ride, 4000)
  ride.carry_on()
  _ = run(edit ride, 2300)
  _ = ride.push()
  _ = run(edit ride, 200)
  play(edit ride, one_stone_route[3..])
  expect finished(ride) == [:steady, :direct]
}

test add_stars {
  none, []                            => []
  none, [:direct, :dry]               => [:dry, :direct]
  [:direct, :steady], [:dry, :steady] => [:dry, :steady, :direct]
  [:steady], []                       => [:steady]
}
