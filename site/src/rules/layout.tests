import unicode

pub fn layout(code: Str) -> Layout {
  Layout.read(code) catch _ { panic("it isn't a layout") }
}

pub type Spot = water | stone | moss

pub fn layout_from(spots: [Spot]) -> Layout {
  grounds = spots.map(spot => Ground.from_name(spot.name) else panic("each spot is a ground"))
  Layout.of(grounds) else panic("it's outside the widths")
}

test "a spot turns from water to bare, to mossy, to water" {
  var built = Layout.blank()
  for code in ["12-wwswwwwwwwww", "12-wwmwwwwwwwww", "12-wwwwwwwwwwww"] {
    built.turn(2)
    expect built.code() == code
  }
}

test "a stone that's cut off doesn't come back" {
  var built = layout("12-wwswwwswwwsw")
  built.resize(10)
  expect built.code() == "10-wwswwwswww"
  built.resize(12)
  expect built.code() == "12-wwswwwswwwww"
}

test "a code reads back as the same stones" (spots: [Spot; 42], width: Width) {
  built = layout_from(spots[..width])
  expect Layout.read(built.code()) == built
}

test "a code that isn't a width, a hyphen and that many letters is malformed" {
  code = each(
    "12-wwswwwswww",
    "4-wwxw",
    "4-wwsww",
    "4-WWSW",
    "4wwsw",
    "-wwsw",
    "04-wwsw",
    "+4-wwsw",
    "4-ww-w",
    "4-wwé",
    "3-wwx",
    "99999999999999999999-w",
    "4",
    "",
  )

  expect Layout.read(code) fails Flaw.malformed
}

test "a code is outside the widths below 4 and above 42" {
  width = each(0, 3, 43, 5000)
  expect Layout.read("{width}-{"s".repeat(width)}") fails Flaw.outside_widths
}

test "a name is trimmed and cut to 20 characters, and a blank one is My Creek" {
  expect tidy_name("  Tom & Jo <3\n") == "Tom & Jo <3"
  expect ["", "   ", "\u{a0}\u{3000}"].all(blank => tidy_name(blank) == "My Creek")
  expect tidy_name("   {"W".repeat(21)}") == "W".repeat(20)
  expect tidy_name("Nineteen characters and more") == "Nineteen characters"
  for character in ["é", "e\u{301}", "🐸", "👩\u{200d}🚀"] {
    expect tidy_name(character.repeat(25)) == character.repeat(20)
  }
}

test "a tidy name has 1 to 20 characters, and stays as it is" (typed: Text) {
  name = tidy_name(typed)
  expect 1 <= unicode.grapheme_count(name) <= 20 and tidy_name(name) == name
}

// Each of these draws nothing, or only a gap.
const unseen: List<Text> = [
  " ", "\t", "\u{1}", "\u{85}", "\u{a0}", "\u{ad}", "\u{34f}", "\u{61c}", "\u{115f}", "\u{180e}",
  "\u{2003}", "\u{200b}", "\u{200c}", "\u{200d}", "\u{200e}", "\u{2028}", "\u{202e}", "\u{2060}",
  "\u{2063}", "\u{2800}", "\u{3000}", "\u{3164}", "\u{fe0f}", "\u{feff}", "\u{ffa0}", "\u{fffc}",
  "\u{e0020}",
]

test "a name is My Creek if nothing in it shows, and otherwise keeps what does" (picks: List<u8>) {
  blank = picks.map(pick => unseen[pick % unseen.size]).join("")
  expect tidy_name(blank) == "My Creek"
  for shown in ["a", ".", "❤\u{fe0f}", "👩\u{200d}🚀", "🏴\u{e0067}\u{e0062}\u{e007f}"] {
    expect tidy_name(shown + blank).starts_with(shown)
  }
}

test "a name that's blank once it's been cut to 20 characters is My Creek" {
  expect tidy_name("\u{200b}".repeat(20) + "Dash") == "My Creek"
}

// A reader counts each as one character, though they differ in bytes and in UTF-16 units.
table Character | text: Str {
  letter        | "a"
  capital       | "B"
  space         | " "
  accented      | "e\u{301}"
  flag          | "🇳🇿"
  astronaut     | "👩\u{200d}🚀"
}

fn spell(characters: [Character]) -> Text { characters.map(it => "{it.text}").join("") }

type UpTo20 = Int where 0 <= it <= 20

test "an edit anywhere in a name keeps all that wasn't selected, and adds what fits" (
  characters: [Character; 20],
  room: UpTo20,
  added: List<Character>,
) {
  name = characters[room..]
  for caret in 0..=name.size {
    (before, after) = (spell(name[..caret]), spell(name[caret..]))
    expect fit_before_caret(before + spell(added), after)
      == before + spell(added[..min(added.size, room)])
  }
}
