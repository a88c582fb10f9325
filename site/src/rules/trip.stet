// One attempt at a creek, with every landing that it has made.
import ./creek { Creek }
import ./landing { Landing, Press }
import ./route {
  bounces_in, counts_the_strides, ends_at_home, gets_home, is_doomed, shortest_route,
}

// `presses[i]` was made at `landings[i]`, and led to the landing after it. It's none if the player
// missed, and the child then kept the stride.
pub type Trip {
  pub readonly creek: Creek,
  pub readonly landings: List<Landing>,
  pub readonly presses: List<Press?>,
}
  claim @landings.size == @presses.size + 1 and @landings[0] == @creek.start
  claim every i, press in @presses { @landings[i + 1] == @landings[i].bounce(press else :square) }
  claim every i in 1..@landings.size { (@landings[i].stride - @landings[i - 1].stride).abs() <= 1 }

  // Waiting on the spot is never recorded as a miss.
  claim every i, press in @presses {
    if press is none { @landings[i].stride > 0 }
  }
  claim every landing in @landings {
    landing.stride > 0 or landing.ground_at(landing.spot) != :moss
  }

  // Nothing follows a splash or a homecoming, and no amount of dawdling makes the record long.
  claim every i in 0..@presses.size { not @landings[i].is_final() }
  claim every landing in @landings { landing.spots.size == @creek.width() }
  claim every i, landing in @landings {
    i + room_left(landing) <= 4 * @creek.start.width_with_banks()
  }

// At most this many more landings can be recorded: one on each spot, and one rest after each.
spec fn room_left(landing: Landing) -> Int {
  claim result >= 0

  if landing.is_final() { 0 } else { 2 * landing.distance_left() + min(landing.stride, 1) }
}

// The point of no return: the last landing of a trip from which there was a way home.
pub data LastChance { index: Int, way_home: List<Press> }

pub fn Trip.new(take creek: Creek) -> Trip { Trip { landings: [creek.start], presses: [], creek } }

pub fn Trip.now(self) -> read Landing { @landings[@presses.size] }

// The landing that the latest bounce left from.
pub fn Trip.previous(self) -> read Landing { @landings[max(@presses.size - 1, 0)] }

// The presses that would make the same bounces.
pub spec fn Trip.route(self) -> [Press] { @presses.map(press => press else :square) }

// Bouncing on the spot is free.
pub fn Trip.bounce_count(self) -> Int {
  claim result == bounces_in(@creek.start, @route())

  // Par can't be beaten, with rests or without, and the creek's own round trip makes it exactly.
  claim if @now().is_home() { result >= @creek.par() }
  claim if @route() == @creek.round_trip { @now().is_home() and result == @creek.par() }

  proof ends_at_home(@landings, @route())
  @bounces_since(0)
}

// How many bounces have been made since this landing. As in the whole count, a rest isn't one.
pub fn Trip.bounces_since(self, index: Int) -> Int {
  require 0 <= index < @landings.size
  claim result == bounces_in(@landings[index], @route()[index..])

  proof counts_the_strides(@landings[index..], @route()[index..])
  @landings[index + 1..].count(landing => landing.stride > 0)
}

// A wobble is a missed press, so one goes when its bounce is undone.
pub fn Trip.wobble_count(self) -> Int { @presses.count(press => press is none) }

// Whether a trip has gone on by exactly one bounce, with this press or with none.
pub spec fn has_bounced(before: Trip, press: Press?, after: Trip) -> Bool {
  after.creek == before.creek
    and after.now() == before.now().bounce(press else :square)
    and before.landings.is_prefix_of(after.landings)
    and after.presses
      == if after.now() == before.now() { before.presses } else { before.presses + [press] }
}

// A bounce that changes nothing isn't recorded, so a child who waits on the bank leaves no history.
pub fn Trip.bounce(edit self, press: Press?) {
  claim has_bounced(old self, press, self)

  next = @now().bounce(press else :square)
  if next == @now() { return }
  @landings.push(next)
  @presses.push(press)
}

// Each landing remembers which stones had sunk by then, so the search from it can't use those.
pub fn Trip.last_chance(self) -> LastChance {
  claim 0 <= result.index < @landings.size
  claim gets_home(@landings[result.index], result.way_home)
  claim bounces_in(@landings[result.index], result.way_home) == result.way_home.size
  claim every later in result.index + 1..@landings.size { is_doomed(@landings[later]) }
  claim terminates
  claim shortest_route.calls.size <= @presses.size

  for index in reverse 1..@landings.size {
    if shortest_route(@landings[index]) is some(way_home) { return LastChance { index, way_home } }
  }

  LastChance { index: 0, way_home: @creek.round_trip }
}

// Goes back to the point of no return. Stones that sank after it come up again, and no others.
pub fn Trip.rewind(edit self) {
  claim @landings == (old @landings)[..=(old self).last_chance().index]
  claim @presses == (old @presses)[..(old self).last_chance().index]
  claim @creek == old @creek and not is_doomed(@now())
  claim terminates
  claim shortest_route.calls.size <= 4 * (@creek.width() + 12)

  index = @last_chance().index
  @landings.truncate(index + 1)
  @presses.truncate(index)
}
