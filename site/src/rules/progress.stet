// The record of the numbered creeks that's kept between visits.
import json { Json }
import ./levels { LevelId, LevelNumber, named_count }
import ./stars { Star, add_stars, has_star }

pub data Progress {
  // The numbered creek that was last played, and the code of any kept one that was opened since.
  level: LevelNumber = 1,
  built: Text? = none,

  // This has an entry for each numbered creek that has been finished, even with no stars.
  stars: Map<Int, List<Star>> = Map(),
}

Progress is Json

pub fn Progress.open(edit self, opened: LevelId) {
  match opened {
    :numbered(number) => self = Progress { ..self, level: number, built: none }
    :built(code) => @built = copy code
  }
}

// Adds to the stars of this creek, and of no other.
pub fn Progress.record(edit self, finished: LevelNumber, won: [Star]) {
  claim every number: Int {
    @stars.has(number) == (number == finished or (old @stars).has(number))
  }

  claim every number: Int, star: Star {
    has_star(@stars.get(number), star)
      == (has_star((old @stars).get(number), star) or (number == finished and won.has(star)))
  }

  @stars[finished] = add_stars(@stars.get(finished), won)
}

// Every named creek is open from the start, and each wild one opens the next.
pub fn Progress.last_open_level(self) -> LevelNumber {
  claim result > named_count and not @stars.has(result)
  claim every number in named_count + 1..result { @stars.has(number) }

  var number = named_count + 1
  while @stars.has(number) { number += 1 }
  number
}
