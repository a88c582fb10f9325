// "My creeks": the ones that the player has kept, and their stars.
import json { Json }
import ./names { Name, tidy_name }
import ./stars { Star, add_stars, has_star }

pub const most_kept = 30

// `code` is a layout's, unless the save has been damaged. It's checked when the creek is opened.
pub data Kept is Json { name: Name, code: Text }

pub type Refusal = full | same_stones(name: Text)

// A creek is known by its stones. Its stars are filed under those too, so neither another tab's
// change nor a damaged save can leave them on other stones.
pub type Shelf {
  pub readonly creeks: List<Kept> = [],

  // This has an entry for each creek that has been finished, even with no stars.
  pub readonly stars: Map<Text, List<Star>> = Map(),
}
  claim @creeks.size <= most_kept
  // allow(slow-guard): there are at most 30.
  claim every later in 0..@creeks.size {
    every earlier in 0..later { @creeks[earlier].code != @creeks[later].code }
  }
  // allow(slow-guard): there are at most 30.
  claim every code, _ in @stars {
    any kept in @creeks { kept.code == code }
  }

pub Shelf is Json

pub fn Shelf.new() -> Shelf { Shelf {} }

pub fn Shelf.has(self, code: Str) -> Bool { @creeks.any(kept => kept.code == code) }

pub fn Shelf.name_of(self, code: Str) -> Name? {
  @creeks.first_where(kept => kept.code == code)?.name
}

// Adds a creek as the newest, with no stars.
pub fn Shelf.add(edit self, kept: Kept) {
  claim fails == ((old self).has(kept.code) or old @creeks.size == most_kept)
  claim if fails { identical(self, old self) } else { @creeks == old @creeks + [kept] }
  claim identical(@stars, old @stars)

  if @name_of(kept.code) is some(name) { fail Refusal.same_stones(name) }
  if @creeks.size == most_kept { fail Refusal.full }
  @creeks.push(kept)
}

// Puts a creek in another's place. If another tab has deleted that one, this is added instead.
pub fn Shelf.replace(edit self, replaced: Str, kept: Kept) {
  claim if (old self).has(replaced) {
    fails == (kept.code != replaced and (old self).has(kept.code))
  }

  claim if fails { identical(self, old self) }
  claim if succeeds and not (old self).has(replaced) { @creeks == old @creeks + [kept] }
  claim if succeeds and (old self).has(replaced) {
    @creeks.size == old @creeks.size and every i, other in old @creeks {
      @creeks[i] == if other.code == replaced { kept } else { other }
    }
  }

  // A new name keeps the stars. New stones start with none, and the old ones lose theirs.
  claim if succeeds {
    every code: Text {
      @stars.get(code)
        == if code == replaced and code != kept.code { none } else { (old @stars).get(code) }
    }
  }

  claim if succeeds and kept.code != replaced { not @stars.has(kept.code) }

  index = @creeks.find_where(other => other.code == replaced) else return @add(kept)
  if kept.code != replaced {
    if @name_of(kept.code) is some(name) { fail Refusal.same_stones(name) }
    _ = @stars.swap_remove(replaced)
  }

  @creeks[index] = kept
}

pub fn Shelf.delete(edit self, deleted: Str) {
  claim @creeks == (old @creeks).filter(kept => kept.code != deleted)
  claim every code: Text {
    @stars.get(code) == if code == deleted { none } else { (old @stars).get(code) }
  }

  _ = @stars.swap_remove(deleted)
  @creeks.retain(kept => kept.code != deleted)
}

// Adds to the stars of the creek that has these stones, if there is one.
pub fn Shelf.record(edit self, finished: Str, won: [Star]) {
  claim @creeks == old @creeks and @stars.has(finished) == @has(finished)
  claim every code: Text {
    if code != finished { @stars.get(code) == (old @stars).get(code) }
  }

  claim if @has(finished) {
    every star: Star {
      has_star(@stars.get(finished), star)
        == (has_star((old @stars).get(finished), star) or won.has(star))
    }
  }

  if not @has(finished) { return }
  @stars[finished] = add_stars(@stars.get(finished), won)
}

// Returns these creeks, which another tab has saved, with the creeks, names and stars that were
// added between `from` and `to`. If both tabs have changed a creek, the other's change stands.
pub fn Shelf.with_changes(self, from: Shelf, to: Shelf) -> Shelf {
  var merged = copy self
  for kept in to.creeks {
    if @name_of(kept.code) == from.name_of(kept.code) {
      merged.replace(kept.code, kept) catch Refusal(_) { continue }
    }
  }

  for code, won in to.stars { merged.record(code, won) }
  merged
}

// Reads a save one creek at a time, so that damage to one costs none of the others. Of two with the
// same stones, the older stays.
pub fn Shelf.read(text: Str) -> Shelf? {
  saved = json.parse(text) catch _ { return none }
  var shelf = Shelf()
  for creek in try saved.at("creeks").as_list() {
    code = creek.at("code").as_text() else ""
    name = tidy_name(creek.at("name").as_text() else "")
    shelf.add(Kept { name, code }) catch Refusal(_) { continue }
    won = saved.at("stars").at(code).as_list() else continue
    var stars = List<Star>()
    for star in won {
      stars.push(Star.from_name(star.as_text() else continue) else continue)
    }

    shelf.record(code, stars)
  }

  shelf
}
