import unicode

test "a name is trimmed and cut to 20 characters, and a blank one is My Creek" {
  expect tidy_name("  Tom & Jo <3\n") == "Tom & Jo <3"
  expect ["", "   ", "\u{a0}\u{3000}"].all(blank => tidy_name(blank) == "My Creek")
  expect tidy_name("   {"W".repeat(21)}") == "W".repeat(20)
  expect tidy_name("Nineteen characters and more") == "Nineteen characters"
  for character in ["é", "e\u{301}", "🐸", "👩\u{200d}🚀"] {
    expect tidy_name(character.repeat(25)) == character.repeat(20)
  }
}

test "a tidy name has 1 to 20 characters, and stays as it is" (typed: Text) {
  name = tidy_name(typed)
  expect 1 <= unicode.grapheme_count(name) <= 20 and tidy_name(name) == name
}

// Each of these draws nothing, or only a gap.
const unseen: List<Text> = [
  " ", "\t", "\u{1}", "\u{85}", "\u{a0}", "\u{ad}", "\u{34f}", "\u{61c}", "\u{115f}", "\u{180e}",
  "\u{2003}", "\u{200b}", "\u{200c}", "\u{200d}", "\u{200e}", "\u{2028}", "\u{202e}", "\u{2060}",
  "\u{2063}", "\u{2800}", "\u{3000}", "\u{3164}", "\u{fe0f}", "\u{feff}", "\u{ffa0}", "\u{fffc}",
  "\u{e0020}",
]

test "a name is My Creek if nothing in it shows, and otherwise keeps what does" (picks: List<u8>) {
  blank = picks.map(pick => unseen[pick % unseen.size]).join("")
  expect tidy_name(blank) == "My Creek"
  for shown in ["a", ".", "❤\u{fe0f}", "👩\u{200d}🚀", "🏴\u{e0067}\u{e0062}\u{e007f}"] {
    expect tidy_name(shown + blank).starts_with(shown)
  }
}

test "a name that's blank once it's been cut to 20 characters is My Creek" {
  expect tidy_name("\u{200b}".repeat(20) + "Dash") == "My Creek"
}

// A reader counts each as one character, though they differ in bytes and in UTF-16 units.
table Character | text: Str {
  letter        | "a"
  capital       | "B"
  space         | " "
  accented      | "e\u{301}"
  flag          | "🇳🇿"
  astronaut     | "👩\u{200d}🚀"
}

fn spell(characters: [Character]) -> Text { characters.map(it => "{it.text}").join("") }

type UpTo20 = Int where 0 <= it <= 20

test "an edit anywhere in a name keeps all that wasn't selected, and adds what fits" (
  characters: [Character; 20],
  room: UpTo20,
  added: List<Character>,
) {
  name = characters[room..]
  for caret in 0..=name.size {
    (before, after) = (spell(name[..caret]), spell(name[caret..]))
    expect fit_before_caret(before + spell(added), after)
      == before + spell(added[..min(added.size, room)])
  }
}
