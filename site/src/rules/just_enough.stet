// Choosing just enough stones to give a way home where there's none. A replay raises sunken stones,
// and the builder makes mossy ones bare.
import ./landing { Landing, Press, Remedy }
import ./route { gets_home, is_doomed, raising_never_hurts, shortest_route }

// Whether the remedy suits all these stones, and gives a way home with none of them to spare.
pub spec fn are_just_enough(doomed: Landing, remedy: Remedy, stones: [Int]) -> Bool {
  not is_doomed(doomed.with_remedy(remedy, stones)) and every stone in stones {
    doomed.spots.get(stone) == some(remedy.from) and is_needed(doomed, remedy, stones, stone)
  }
}

// Whether there's no way home without this one of the stones, whichever of the others are used.
spec fn is_needed(doomed: Landing, remedy: Remedy, stones: [Int], stone: Int) -> Bool {
  every used: List<Int> {
    if (every other in used { stones.has(other) and other != stone }) {
      is_doomed(doomed.with_remedy(remedy, used))
    }
  }
}

// Starts with the remedy on every stone that it suits, and takes it off each one that a way home
// can do without. Going from the near bank tends to keep the stones that are close to the child.
pub fn stones_needed(doomed: Landing, remedy: Remedy) -> List<Int> {
  proved require not is_doomed(doomed.with_remedy(remedy, doomed.spots_with(remedy.from)))
  claim are_just_enough(doomed, remedy, result)
  claim shortest_route.calls.size <= doomed.spots.size
  claim before shortest_route(from) { from.spots.size == doomed.spots.size }

  suited = doomed.spots_with(remedy.from)
  var needed = copy suited
  for done, stone in suited {
    invariant shortest_route.calls.size <= done
    invariant not is_doomed(doomed.with_remedy(remedy, needed))
    invariant every kept in needed { suited.has(kept) }
    invariant every kept in suited[..done] {
      if needed.has(kept) { is_needed(doomed, remedy, needed, kept) }
    }

    others = needed.filter(other => other != stone)
    if shortest_route(doomed.with_remedy(remedy, others)) is not none {
      needed = others
    } else {
      proof cannot_do_without(doomed, remedy, needed, stone, others)
    }
  }

  needed
}

// If all the other stones together give no way home, then nor do any fewer of them.
proof fn cannot_do_without(
  doomed: Landing,
  remedy: Remedy,
  stones: [Int],
  stone: Int,
  others: [Int],
) {
  require is_doomed(doomed.with_remedy(remedy, others))
  require every other in stones { other == stone or others.has(other) }
  claim is_needed(doomed, remedy, stones, stone)

  prove every used: List<Int>, route: List<Press> {
    if (every other in used { others.has(other) }) {
      not gets_home(doomed.with_remedy(remedy, used), route)
    }
  } by {
    if gets_home(doomed.with_remedy(remedy, used), route) {
      raising_never_hurts(
        doomed.with_remedy(remedy, others),
        doomed.with_remedy(remedy, used),
        route,
      )
    }
  }
}
