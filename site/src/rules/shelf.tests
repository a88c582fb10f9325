import json

const twin = Kept { name: "Twin", code: "14-wwmmwwmmwwmmww" }
const steps = Kept { name: "Three Steps", code: "12-wwswwwswwwsw" }
const short = Kept { name: "Short", code: "4-wwsw" }

fn three_creeks() -> Shelf {
  var shelf = Shelf()
  for kept in [twin, steps, short] { shelf.add(kept) }
  shelf.record(twin.code, [:dry])
  shelf.record(steps.code, [:dry, :steady, :direct])
  shelf.record(short.code, [])
  shelf
}

// Thirty bare creeks, which are called "Creek 1" and so on, and each have one star.
pub fn full_shelf() -> Shelf {
  var shelf = Shelf()
  for number in 1..=30 {
    code = "{number + 4}-{"s".repeat(number + 4)}"
    shelf.add(Kept { name: "Creek {number}", code })
    shelf.record(code, [Star.all[number % 3]])
  }

  shelf
}

test "the same stones are refused by the name of the creek that has them" {
  var shelf = three_creeks()
  expect shelf.add(Kept { ..twin, name: "Other" }) fails Refusal.same_stones("Twin")
  expect shelf.replace(short.code, Kept { ..twin, name: "Other" }) fails Refusal.same_stones("Twin")
  expect shelf == three_creeks()
}

test "a 31st creek is refused, but one of the 30 can be changed" {
  var shelf = full_shelf()
  expect shelf.add(twin) fails Refusal.full
  expect shelf.replace("a creek that has been deleted", twin) fails Refusal.full
  shelf.replace(shelf.creeks[4].code, twin)
  expect shelf.creeks.size == 30 and shelf.creeks[4] == twin
}

test "a new name keeps the stars, and new stones clear them for good" {
  var shelf = three_creeks()
  shelf.replace(steps.code, Kept { ..steps, name: "Tom & Jo <3" })
  expect shelf.name_of(steps.code) == "Tom & Jo <3" and shelf.stars == three_creeks().stars

  shelf.replace(steps.code, Kept { ..steps, code: "10-wwswwwswww" })
  shelf.record(steps.code, [:dry])
  expect shelf.stars.size == 2 and not shelf.stars.has("10-wwswwwswww")
  shelf.replace("10-wwswwwswww", steps)
  expect shelf.creeks == [twin, steps, short] and not shelf.stars.has(steps.code)
}

test "deleting a creek takes its stars, and leaves the others in order" {
  var shelf = three_creeks()
  shelf.delete(twin.code)
  shelf.add(twin)
  expect shelf.creeks == [steps, short, twin] and not shelf.stars.has(twin.code)
  expect shelf.stars.get(steps.code) == [:dry, :steady, :direct]
}

test "unsaved creeks, names and stars join another tab's save, and undo none of it" {
  dash = Kept { name: "Dash", code: "4-ssss" }
  var mine = three_creeks(), theirs = three_creeks()
  for kept in [twin, steps, short, dash] { mine.replace(kept.code, Kept { ..kept, name: "Mine" }) }
  mine.record(dash.code, [:direct])
  theirs.delete(twin.code)
  theirs.replace(steps.code, Kept { ..steps, name: "Theirs" })
  merged = theirs.with_changes(from: three_creeks(), to: mine)
  expect merged.creeks.map(kept => (kept.code, kept.name))
    == [(steps.code, "Theirs"), (short.code, "Mine"), (dash.code, "Mine")]
  expect merged.stars.get(dash.code) == [:direct] and not merged.stars.has(twin.code)
}

test "a save reads back" {
  shelf = each(Shelf(), three_creeks(), full_shelf())
  expect Shelf.read(json.encode(shelf)) == shelf
}

test "damage to one creek leaves the others and their stars" {
  damaged = each(
    `{"name":"Twin","code":"14-wwwwwwwwwwwwww"}`,
    `{"name":"Twin","code":"14-wwmmwwmmwwmmws"}`,
    `{"name":7,"code":[]}`,
    "null",
  )

  text = json.encode(three_creeks()).replace(json.encode(twin), damaged)
  shelf = Shelf.read(text) else panic("it's still JSON")
  expect shelf.creeks[1..] == [steps, short] and shelf.stars.keys() == [steps.code, short.code]
  expect shelf.stars.get(steps.code) == three_creeks().stars.get(steps.code)
}

test "a star that can't be read costs no other" {
  shelf = Shelf.read(json.encode(three_creeks()).replace(`"steady"`, "5")) else panic("it's JSON")
  expect shelf.creeks == [twin, steps, short] and shelf.stars.get(steps.code) == [:dry, :direct]
}

test "a text that isn't a save is unreadable, and not an empty one" {
  expect Shelf.read(each("", "\{", "[]", `{"creeks":3}`)) is none
}
