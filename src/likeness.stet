// Whether two people's names would be read as the same.
import unicode

// Names that look alike have the same key. That ignores capitals, invisible characters and the
// width of a gap.
pub fn key(name: Str) -> Text { unicode.name_key(unicode.words(visible(name)).join(" ")) }

// This is for a list or a table that sorts, searches or filters by name.
pub fn visible(name: Str) -> Text {
  unicode.split_where(name, is_invisible).join("").replace(blank_braille, " ")
}

// This is drawn as a space, though Unicode doesn't count it as one.
const blank_braille = "\u{2800}"

fn is_invisible(c: Char) -> Bool {
  unicode.is_default_ignorable(c) or (unicode.category(c) == :control and not c.is_space())
}
