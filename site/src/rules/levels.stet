// The creeks that can be opened. Of the numbered ones, the first twelve were chosen by hand, and
// the rest are made up. Players build the others.
import ./creek { Creek }
import ./landing { Landing, spots_from }
import ./layout { Flaw, Layout, is_code_of }
import ./names { Name, tidy_name }
import ./route { is_doomed, shortest_route }
import ./wild { wild_creek }

pub type LevelNumber = Int where it >= 1
pub type Light = morning | noon | autumn | dusk

// A built creek is known by the code of its stones, whether it's been kept or came in a link.
pub type LevelId = numbered(LevelNumber) | built(code: Text)

// `creek` has the stones as they now lie. The rest describe it the usual way round, even while its
// banks are swapped.
pub data Level { id: LevelId, name: Name, tip: Text, creek: Creek, is_swapped: Bool = false }

data Plan { name: Name, stones: Text, tip: Text }

const plans: List<Plan> = [
  Plan {
    name: "First Hops",
    stones: ".o.o.o.o.",
    tip: "Fetch the lunchbox and come back. Press late twice for a stride of 2, then squarely.",
  },
  Plan {
    name: "The Long Gap",
    stones: ".o.o..o...o..o.o.",
    tip: "A stride grows by one at a time, so a gap of 4 needs a 3 before it.",
  },
  Plan {
    name: "Run-Up",
    stones: "o.o..o...o....o...o..o.",
    tip: "Start building up early. You can always jump over a stone that you don't need.",
  },
  Plan {
    name: "Easy Does It",
    stones: "o..o.o..o..o..o...o.o.",
    tip: "Too much speed is as bad as too little. Press early to rein it in.",
  },
  Plan {
    name: "Soft Spots",
    stones: "..mm..mm..mm..",
    tip: "A mossy stone sinks once you've used it. Save one of each pair for the way back.",
  },
  Plan {
    name: "Three Green Stones",
    stones: "..o...o..m.m.m..o..",
    tip: "Bare stones can be used both ways. Think about which mossy ones you can spare.",
  },
  Plan {
    name: "Nothing but Moss",
    stones: "..m.m.m.m..mm..m.mm.",
    tip: "No stone here will bear you twice, so you need two separate paths.",
  },
  Plan {
    name: "Otter's Leap",
    stones: "..o..o.m.o....o.m.o.m..om.",
    tip: "The gap of 5 has to be jumped twice, and needs a run-up from each side.",
  },
  Plan {
    name: "Heron Shallows",
    stones: ".m.mm.o.o.m..m.m.m..o.o..o...",
    tip: "Your stride carries over when you turn round, so mind how you reach the far bank.",
  },
  Plan {
    name: "The Big Six",
    stones: "..o.m.mm..o..oo..o...mo....o.....",
    tip: "The last gap takes all that the spring can give. Work backward from it.",
  },
  Plan {
    name: "Firefly Ford",
    stones: "..mo..om..mm...o.m..o.m.o....o.m.m.m",
    tip: "Bounce on the bank for as long as you like, and plan both ways before you set off.",
  },
  Plan {
    name: "Late for Lunch",
    stones: "..mo..mm..mm..mm..om.o.m..o...mm.m...o....",
    tip: "It's very, very late for lunch. There's hardly any room for a slip.",
  },
]

pub const named_count: Int = plans.size

const wild_tip = "Nobody chose these stones, but there's a way there and back. It's been checked."

const built_tip = "A player laid these stones, and there's a way there and back. It's been checked."

pub fn name_of(number: LevelNumber) -> Name { plans.get(number - 1)?.name else "Wild Creek" }

// The day wears on every three creeks.
pub fn light_of(id: LevelId) -> Light {
  :numbered(number) = id else return :noon
  Light.all[(number - 1) / 3 % Light.all.size]
}

pub fn Level.numbered(number: LevelNumber) -> Level {
  claim terminates
  claim result.id == :numbered(number) and shortest_route.calls.size <= 3_050

  (id, name) = (LevelId.numbered(number), name_of(number))
  plan = plans.get(number - 1)
    else return Level { id, name, tip: wild_tip, creek: wild_creek(number) }
  creek = Creek.verified(spots_from(plan.stones)) else panic("{plan.name} has no round trip")
  Level { id, name, tip: plan.tip, creek }
}

// Fails with a Flaw unless the code is that of a creek with a round trip.
pub fn Level.built(code: Str, name: Str) -> Level {
  claim if succeeds {
    result.id == :built(code) and is_code_of(code, result.creek.start.spots)
  }

  creek = Creek.verified(Layout.read(code).spots) else fail Flaw.no_round_trip
  Level { id: :built(code), name: tidy_name(name), tip: built_tip, creek }
}

// Swaps the banks, or swaps them back. Returns none if the stones have no round trip from the other
// bank, which happens because the run-up is short and the first stones may be out of its reach.
pub fn Level.swapped(self) -> Level? {
  spec spots = @creek.start.spots
  claim (result is none) == is_doomed(Landing.first(spots.reversed()))
  claim if result is some(other) {
    other == Level { ..self, creek: other.creek, is_swapped: not @is_swapped }
      and other.creek.width() == spots.size
      and every spot, ground in spots { other.creek.start.spots[spots.size - 1 - spot] == ground }
  }

  creek = try Creek.verified(@creek.start.spots.reversed())
  Level { ..self, creek, is_swapped: not @is_swapped }
}

// Nobody is ever stuck on the other bank, or comes back to a different creek.
pub proof fn swapping_back_restores(level: Level, other: Level) {
  require level.swapped() == some(other)
  claim other.swapped() is some(back)
    and back == Level { ..level, creek: back.creek }
    and back.creek.start == level.creek.start
    and back.creek.par() == level.creek.par()
}
