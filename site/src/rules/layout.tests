pub fn layout(code: Str) -> Layout {
  Layout.read(code) catch _ { panic("it isn't a layout") }
}

pub type Spot = water | stone | moss

pub fn layout_from(spots: [Spot]) -> Layout {
  grounds = spots.map(spot => Ground.from_name(spot.name) else panic("each spot is a ground"))
  Layout.of(grounds) else panic("it's outside the widths")
}

test "a spot turns from water to bare, to mossy, to water" {
  var built = Layout.blank()
  for code in ["12-wwswwwwwwwww", "12-wwmwwwwwwwww", "12-wwwwwwwwwwww"] {
    built.turn(2)
    expect built.code() == code
  }
}

test "a stone that's cut off doesn't come back" {
  var built = layout("12-wwswwwswwwsw")
  built.resize(10)
  expect built.code() == "10-wwswwwswww"
  built.resize(12)
  expect built.code() == "12-wwswwwswwwww"
}

test "a code reads back as the same stones" (spots: [Spot; 42], width: Width) {
  built = layout_from(spots[..width])
  expect Layout.read(built.code()) == built
}

test "a code that isn't a width, a hyphen and that many letters is malformed" {
  code = each(
    "12-wwswwwswww",
    "4-wwxw",
    "4-wwsww",
    "4-WWSW",
    "4wwsw",
    "-wwsw",
    "04-wwsw",
    "+4-wwsw",
    "4-ww-w",
    "4-wwé",
    "3-wwx",
    "99999999999999999999-w",
    "4",
    "",
  )

  expect Layout.read(code) fails Flaw.malformed
}

test "a code is outside the widths below 4 and above 42" {
  width = each(0, 3, 43, 5000)
  expect Layout.read("{width}-{"s".repeat(width)}") fails Flaw.outside_widths
}
