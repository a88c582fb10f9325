// What it means for a route to lead to a stop on the way back, and the facts about such routes that
// the search's proof needs. Only `Stop` is built into the page.
import ./landing { Landing, Press, Stride }

// Where a bounce comes down, and how long it was.
pub data Stop { spot: Int, stride: Stride }

pub fn Stop.at(landing: Landing) -> Stop { Stop { spot: landing.spot, stride: landing.stride } }

// Whether these presses bring the child to this stop, dry, with the lunchbox and without a rest.
pub spec fn leads_to(from: Landing, route: [Press], to: Stop) -> Bool {
  claim if result {
    from.ground_at(to.spot).can_bear_weight and route.size <= from.distance_left()
  }

  claim if result and route.size > 0 {
    to.stride > 0 and if from.has_lunch { to.spot < from.spot }
  }

  decreases route.size

  if from.is_splash() { return false }
  if route.size == 0 { return from.has_lunch and Stop.at(from) == to }
  not from.is_home()
    and from.stride_after(route[0]) > 0
    and leads_to(from.bounce(route[0]), route[1..], to)
}

// Whether two landings differ only in the stones that are nearer than this spot to the near bank.
pub spec fn are_alike(a: Landing, b: Landing, nearest: Int) -> Bool {
  Stop.at(a) == Stop.at(b)
    and a.has_lunch == b.has_lunch
    and a.spots.size == b.spots.size
    and every spot in 0..a.spots.size { spot < nearest or a.spots[spot] == b.spots[spot] }
}

pub proof fn stones_behind_never_matter(a: Landing, b: Landing, route: [Press], to: Stop) {
  require are_alike(a, b, min(a.spot, to.spot)) and leads_to(a, route, to)
  claim leads_to(b, route, to)
  decreases route.size

  if route.size > 0 {
    stones_behind_never_matter(a.bounce(route[0]), b.bounce(route[0]), route[1..], to)
  }
}

// Whether this press, on the way back, makes the bounce between these stops.
pub spec fn steps_back(before: Stop, press: Press, to: Stop) -> Bool {
  to.stride > 0 and to.stride == before.stride + press.change and to.spot == before.spot - to.stride
}

pub proof fn add_last_press(from: Landing, route: [Press], before: Stop, press: Press, to: Stop) {
  require leads_to(from, route, before) and before.spot >= 0 and steps_back(before, press, to)
  require to.spot < from.spot and from.ground_at(to.spot).can_bear_weight
  claim leads_to(from, route + [press], to)
  decreases route.size

  if route.size > 0 {
    add_last_press(from.bounce(route[0]), route[1..], before, press, to)
  }
}

// The stop that a route's last press is made at.
pub spec fn last_take_off(from: Landing, route: [Press]) -> Stop {
  decreases route.size

  if route.size <= 1 { Stop.at(from) } else { last_take_off(from.bounce(route[0]), route[1..]) }
}

pub proof fn drop_last_press(from: Landing, route: [Press], to: Stop) {
  require leads_to(from, route, to) and to.spot < from.spot

  spec before = last_take_off(from, route)
  claim route.size > 0 and leads_to(from, route[..route.size - 1], before)
  claim any press: Press { steps_back(before, press, to) }

  decreases route.size

  if route.size > 1 { drop_last_press(from.bounce(route[0]), route[1..], to) }
}
