// The rules for a creek's name, whether it's typed or comes from a link or a save.
import unicode

const longest_name = 20

// This takes the place of a blank name.
pub const default_name: Name = "My Creek"

// Anything that's played or kept has one of these, so it always shows.
pub type Name = Text where not is_invisible(it)

// The ranges are the control characters, and the marks for annotations and objects. U+2800 is the
// blank of braille.
fn is_invisible(text: Str) -> Bool {
  for c in text.chars {
    is_blank = c.is_space()
      or unicode.is_default_ignorable(c)
      or c is '\u{0}'..='\u{1f}' | '\u{7f}'..='\u{9f}' | '\u{fff9}'..='\u{fffc}' | '\u{2800}'
    if not is_blank { return false }
  }

  true
}

// A character is what a reader would count as one, so a cut never splits an accent or an emoji.
pub fn tidy_name(typed: Str) -> Name {
  name = unicode.trim(unicode.first_graphemes(unicode.trim(typed), longest_name))
  if is_invisible(name) { default_name } else { name }
}

// Returns as much of the text before the caret as leaves room for all that's after it. What was
// just typed ends at the caret, and the rest fitted before that, so only what was typed is ever
// cut.
pub fn fit_before_caret(before: Str, after: Str) -> Str {
  from before

  for count in reverse 1..=longest_name {
    fitting = unicode.first_graphemes(before, count)
    if unicode.grapheme_count(fitting + after) <= longest_name { return fitting }
  }

  ""
}
